// Postponing matches, finding them new dates, and switching them to the other team's ground.
import time { Date }
import ./draw { Round }
import ./league { Fixture, GroundId }
import ./season { Obstacle, Season, are_apart, is_allowed }

pub type Objection =
  | has_no_date
  | already_booked(Date)
  | has_passed(Date)
  | not_free(Date, Obstacle)
  | no_date_to_keep
  | too_late_to_switch(Date)
  | return_not_free(Date, Obstacle)  // The return match can't have this date.

// Postponing a match that's already postponed changes nothing.
pub fn postpone(edit season: Season, fixture: Fixture) {
  // Any match that has had a date can be postponed, and the date that it lost is kept.
  claim match (old season).statuses.get(fixture) {
    some(:booked(lost)) | some(:clashing(lost)) | some(:postponed(lost)) =>
      succeeds and season.statuses.get(fixture) == :postponed(lost)
    none => fails Objection.has_no_date and identical(season, old season)
  }

  claim season.date_of(fixture) is none and season.differs_only_in(old season, fixture)

  status = season.statuses.get(fixture) else fail Objection.has_no_date
  if status.held_date() is some(date) { season.call_off(fixture, date) }
}

// Postpones every match that's down for the date, or just those at one ground, and lists them.
pub fn wash_out(edit season: Season, date: Date, ground: GroundId?) -> List<Fixture> {
  claim every fixture: Fixture {
    result.has(fixture) == is_hit(old season, fixture, date, ground)
  }

  claim every fixture in result { season.statuses.get(fixture) == :postponed(date) }
  claim season.differs_only_among(old season, result)

  hit = season.league.fixtures().filter(fixture => {
    season.statuses.get(fixture)?.held_date() == date
      and (ground is none or season.league.ground_of(fixture) == ground)
  })

  for fixture in hit { season.call_off(fixture, date) }
  hit
}

spec fn is_hit(season: Season, fixture: Fixture, date: Date, ground: GroundId?) -> Bool {
  status = season.statuses.get(fixture)
  (status == :booked(date) or status == :clashing(date))
    and (ground is none or season.league.teams.get(fixture.home)?.ground == ground)
}

// Any free date will do, since two clubs may agree on a day when the league doesn't play, or to
// less rest. A match that has a date is refused, or naming the teams the wrong way round would move
// the return match.
pub fn rebook(edit season: Season, fixture: Fixture, date: Date, today: Date) {
  claim succeeds
    == ((old season).date_of(fixture) is none
      and date >= today
      and (old season).is_free(fixture, date))
  claim if succeeds { season.date_of(fixture) == date } else { identical(season, old season) }
  claim season.differs_only_in(old season, fixture)

  if season.date_of(fixture) is some(booked) { fail Objection.already_booked(booked) }
  if date < today { fail Objection.has_passed(date) }
  season.book(fixture, date) catch obstacle { fail Objection.not_free(date, obstacle) }
}

// The match and its return trade dates and rounds. If the return is waiting, the match waits in its
// place. Each date moves to the other ground, so it has to be booked afresh.
pub fn switch(edit season: Season, fixture: Fixture, today: Date) {
  claim succeeds == can_switch(old season, fixture, today)
  claim if succeeds {
    is_switch(old season, season, fixture)
  } else {
    identical(season, old season)
  }

  // Every team has the same opponents on the same days, and in the same rounds.
  claim every pair: Fixture {
    (every date: Date {
      meets_on(season, pair, date) == meets_on(old season, pair, date)
    })
      and every round: Round {
        meets_in(season, pair, round) == meets_in(old season, pair, round)
      }
  }

  return_match = fixture.return_match()
  return_status = season.statuses.get(return_match)
  kept = season.statuses.get(fixture)?.held_date() else fail Objection.no_date_to_keep
  earlier = min(kept, return_status?.held_date() else kept)
  if earlier < today { fail Objection.too_late_to_switch(earlier) }

  var switched = copy season
  switched.unbook_in_order(fixture)
  switched.book(return_match, kept) catch obstacle {
    fail Objection.return_not_free(kept, obstacle)
  }

  match return_status {
    some(:booked(date)) | some(:clashing(date)) => switched.book(fixture, date) catch obstacle {
      fail Objection.not_free(date, obstacle)
    }
    some(:postponed(lost)) => switched.call_off(fixture, lost)
    none => {}
  }

  switched.trade_rounds(fixture, return_match)
  season = switched
}

// The match is down for a day, and its return is waiting or is down for another. Each of those days
// is still to come, and would do at the other ground.
spec fn can_switch(season: Season, fixture: Fixture, today: Date) -> Bool {
  back = turned(fixture)
  season.statuses.get(fixture)?.held_date() is some(kept)
    and kept >= today
    and has_room(season, back, kept)
    and match season.statuses.get(back)?.held_date() {
      some(date) => date != kept and date >= today and has_room(season, fixture, date)
      none => true
    }
}

// The date is free for the match, if its return is left out of account.
spec fn has_room(season: Season, fixture: Fixture, date: Date) -> Bool {
  is_allowed(season.league, fixture, date) and every other, status in season.statuses {
    if other != fixture and other != turned(fixture) and status.held_date() == date {
      are_apart(season.league, fixture, other)
    }
  }
}

// The match and its return have traded places, and the league, the byes and every other match are
// as they were.
pub spec fn is_switch(before: Season, after: Season, fixture: Fixture) -> Bool {
  takes_place_of(before, after, fixture, turned(fixture))
    and takes_place_of(before, after, turned(fixture), fixture)
    and identical(after.league, before.league)
    and after.rounds.byes == before.rounds.byes
    and every other: Fixture {
      if other != fixture and other != turned(fixture) {
        after.statuses.get(other) == before.statuses.get(other)
          and after.rounds.by_fixture.get(other) == before.rounds.by_fixture.get(other)
      }
    }
}

// The fixture has the other's round, and is booked on the other's day or is waiting as it was.
spec fn takes_place_of(before: Season, after: Season, fixture: Fixture, other: Fixture) -> Bool {
  after.rounds.by_fixture.get(fixture) == before.rounds.by_fixture.get(other)
    and match before.statuses.get(other) {
      some(:booked(date)) | some(:clashing(date)) => after.statuses.get(fixture) == :booked(date)
      else => after.statuses.get(fixture) == before.statuses.get(other)
    }
}

// The two teams are down to play each other that day, at either ground.
spec fn meets_on(season: Season, pair: Fixture, date: Date) -> Bool {
  season.statuses.get(pair)?.held_date() == date
    or season.statuses.get(turned(pair))?.held_date() == date
}

spec fn meets_in(season: Season, pair: Fixture, round: Round) -> Bool {
  season.rounds.by_fixture.get(pair) == round or season.rounds.by_fixture.get(turned(pair)) == round
}

spec fn turned(fixture: Fixture) -> Fixture { Fixture { home: fixture.away, away: fixture.home } }

// The playing and spare dates on which the match could still be played with both teams rested,
// earliest first. The date that it was postponed from isn't offered, though `rebook` accepts it.
pub fn dates_for(season: Season, fixture: Fixture, today: Date) -> List<Date> {
  claim every date: Date {
    result.has(date) == is_makeup_date(season, fixture, date, today)
  }

  claim result.is_sorted()

  var dates = List<Date>()
  candidates = season.league.playing_dates.union(season.league.spare_dates)
  commitments = season.commitments(fixture)
  for date in candidates {
    // This keeps the proof quick.
    invariant every day: Date {
      dates.has(day) == (not _rest.has(day) and is_makeup_date(season, fixture, day, today))
    }

    if date < today { continue }
    if season.statuses.get(fixture) == :postponed(date) { continue }
    if season.ban(fixture, date) is not none { continue }
    number = date.day_number()
    if commitments.all(held => not held.conflict.is_too_close(held.day, number)) {
      dates.push(date)
    }
  }

  dates.sorted()
}

pub spec fn is_makeup_date(season: Season, fixture: Fixture, date: Date, today: Date) -> Bool {
  (season.league.playing_dates.has(date) or season.league.spare_dates.has(date))
    and date >= today
    and season.statuses.get(fixture) != :postponed(date)
    and season.is_free(fixture, date)
    and season.leaves_rest(fixture, date)
}
