// Postponing matches, finding them new dates, and switching them to the other team's ground.
import time { Date }
import ./league { Fixture, GroundId }
import ./season { Obstacle, Season }

pub type Objection =
  | has_no_date
  | already_booked(Date)
  | has_passed(Date)
  | not_free(Date, Obstacle)
  | no_date_to_keep
  | too_late_to_switch(Date)
  | return_not_free(Date, Obstacle)  // The return match can't have this date.

// Postponing a match that's already postponed changes nothing.
pub fn postpone(edit season: Season, fixture: Fixture) {
  // Any match that has had a date can be postponed, and the date that it lost is kept.
  claim match (old season).statuses.get(fixture) {
    some(:booked(lost)) | some(:clashing(lost)) | some(:postponed(lost)) =>
      succeeds and season.statuses.get(fixture) == :postponed(lost)
    none => fails Objection.has_no_date and identical(season, old season)
  }

  claim season.date_of(fixture) is none and season.differs_only_in(old season, fixture)

  status = season.statuses.get(fixture) else fail Objection.has_no_date
  if status.held_date() is some(date) { season.call_off(fixture, date) }
}

// Postpones every match that's down for the date, or just those at one ground, and lists them.
pub fn wash_out(edit season: Season, date: Date, ground: GroundId?) -> List<Fixture> {
  claim every fixture: Fixture {
    result.has(fixture) == is_hit(old season, fixture, date, ground)
  }

  claim every fixture in result { season.statuses.get(fixture) == :postponed(date) }
  claim season.differs_only_among(old season, result)

  hit = season.league.fixtures().filter(fixture => {
    season.statuses.get(fixture)?.held_date() == date
      and (ground is none or season.league.ground_of(fixture) == ground)
  })

  for fixture in hit { season.call_off(fixture, date) }
  hit
}

spec fn is_hit(season: Season, fixture: Fixture, date: Date, ground: GroundId?) -> Bool {
  status = season.statuses.get(fixture)
  (status == :booked(date) or status == :clashing(date))
    and (ground is none or season.league.teams.get(fixture.home)?.ground == ground)
}

// Any free date will do, since two clubs may agree on a day when the league doesn't play, or to
// less rest. A match that has a date is refused, or naming the teams the wrong way round would move
// the return match.
pub fn rebook(edit season: Season, fixture: Fixture, date: Date, today: Date) {
  claim succeeds
    == ((old season).date_of(fixture) is none
      and date >= today
      and (old season).is_free(fixture, date))
  claim if succeeds { season.date_of(fixture) == date } else { identical(season, old season) }
  claim season.differs_only_in(old season, fixture)

  if season.date_of(fixture) is some(booked) { fail Objection.already_booked(booked) }
  if date < today { fail Objection.has_passed(date) }
  season.book(fixture, date) catch obstacle { fail Objection.not_free(date, obstacle) }
}

// The match and its return trade dates and rounds. If the return is waiting, the match waits in its
// place. Each date moves to the other ground, so it has to be booked afresh.
pub fn switch(edit season: Season, fixture: Fixture, today: Date) {
  return_match = fixture.return_match()
  return_status = season.statuses.get(return_match)
  kept = season.statuses.get(fixture)?.held_date() else fail Objection.no_date_to_keep
  earlier = min(kept, return_status?.held_date() else kept)
  if earlier < today { fail Objection.too_late_to_switch(earlier) }

  var switched = copy season
  switched.unbook_in_order(fixture)
  switched.book(return_match, kept) catch obstacle {
    fail Objection.return_not_free(kept, obstacle)
  }

  match return_status {
    some(:booked(date)) | some(:clashing(date)) => switched.book(fixture, date) catch obstacle {
      fail Objection.not_free(date, obstacle)
    }
    some(:postponed(lost)) => switched.call_off(fixture, lost)
    none => {}
  }

  switched.trade_rounds(fixture, return_match)
  season = switched
}

// The playing and spare dates on which the match could still be played with both teams rested,
// earliest first. The date that it was postponed from isn't offered, though `rebook` accepts it.
pub fn dates_for(season: Season, fixture: Fixture, today: Date) -> List<Date> {
  claim every date: Date {
    result.has(date) == is_makeup_date(season, fixture, date, today)
  }

  claim result.is_sorted()

  var dates = List<Date>()
  candidates = season.league.playing_dates.union(season.league.spare_dates)
  commitments = season.commitments(fixture)
  for date in candidates {
    // This keeps the proof quick.
    invariant every day: Date {
      dates.has(day) == (not _rest.has(day) and is_makeup_date(season, fixture, day, today))
    }

    if date < today { continue }
    if season.statuses.get(fixture) == :postponed(date) { continue }
    if season.ban(fixture, date) is not none { continue }
    number = date.day_number()
    if commitments.all(held => (held.day - number).abs() > held.rest) { dates.push(date) }
  }

  dates.sorted()
}

pub spec fn is_makeup_date(season: Season, fixture: Fixture, date: Date, today: Date) -> Bool {
  (season.league.playing_dates.has(date) or season.league.spare_dates.has(date))
    and date >= today
    and season.statuses.get(fixture) != :postponed(date)
    and season.is_free(fixture, date)
    and season.leaves_rest(fixture, date)
}
