// Finds dates for all the waiting matches at once.
part proofs/backlog

import time { Date }
import ./allot { Request, allot }
import ./league { Fixture }
import ./makeup
import ./none_last
import ./off_limits { OffLimits, crowds_a_derby, holds_day, is_lost_day }
import ./season { Season, is_pairing }

// Books a plan for the waiting matches, and returns the queue, including those that are left out.
pub fn catch_up(edit season: Season, from: Date, today: Date) -> List<Fixture> {
  claim every fixture: Fixture { result.has(fixture) == is_waiting(old season, fixture) }
  claim season.differs_only_among(old season, result) and season.keeps_derbies_of(old season)

  claim is_sound_plan(old season, season, result, from, today)

  waiting = queue(season)
  fixtures = waiting.filter(fixture => not season.league.derbies.has(fixture))
  off_limits = OffLimits(season, today)
  requests = fixtures.map(fixture => request_for(season, fixture, from, off_limits))
  days = allot(requests, season.league)

  for at, fixture in fixtures {
    invariant season.differs_only_among(old season, fixtures)
    invariant is_sound_plan(old season, season, waiting, from, today)

    date = Date.from_day_number(days[at] else continue)
    if off_limits.has(season.league, fixture, date) { panic("a plan has a date that's off limits") }
    spec before = season
    book_makeup(edit season, fixture, date, from)
    proof stays_sound(old season, before, season, waiting, fixture, date, from, today)
  }

  waiting
}

// The search isn't proved, so each of its dates is checked against the season as it stands by then.
fn book_makeup(edit season: Season, fixture: Fixture, date: Date, from: Date) {
  claim makeup.is_makeup_date(old season, fixture, date, from)
  claim (old season).date_of(fixture) is none and season.date_of(fixture) == date
  claim season.differs_only_in(old season, fixture)

  if not makeup.dates_for(season, fixture, from).has(date) { panic("a plan has a bad date") }
  makeup.rebook(edit season, fixture, date, from) catch _ { panic("a plan has a match twice") }
}

// The waiting matches by the date that they lost, with those that never had one last, and then in
// league order.
fn queue(season: Season) -> List<Fixture> {
  claim every fixture: Fixture { result.has(fixture) == is_waiting(season, fixture) }

  season.league.fixtures()
    .filter(fixture => season.statuses.get(fixture)?.held_date() is none)
    .sorted_by(fixture => none_last.date(season.statuses.get(fixture)?.lost_date()))
}

fn request_for(season: Season, fixture: Fixture, from: Date, off_limits: OffLimits) -> Request {
  days = makeup.dates_for(season, fixture, from)
    .filter(date => not off_limits.has(season.league, fixture, date))
    .map(date => date.day_number())
  Request { fixture, days }
}

// Each waiting match is left or is made up, and never on a lost day or too near a derby's held day.
spec fn is_sound_plan(
  before: Season,
  after: Season,
  waiting: [Fixture],
  from: Date,
  today: Date,
) -> Bool {
  keeps_held_days(before, after, today) and every fixture in waiting {
    is_left_or_made_up(before, after, fixture, from)
      and if after.date_of(fixture) is some(date) {
        not is_lost_day(before, fixture, date) and not crowds_a_derby(before, fixture, date, today)
      }
  }
}

// The match is as it was, or has one of its makeup dates. With the whole plan booked, that date is
// clear of every other match, and leaves both teams their rest.
spec fn is_left_or_made_up(before: Season, after: Season, fixture: Fixture, from: Date) -> Bool {
  match after.date_of(fixture) {
    none => after.statuses.get(fixture) == before.statuses.get(fixture)
    some(date) => makeup.is_makeup_date(before, fixture, date, from)
      and after.is_free(fixture, date)
      and after.leaves_rest(fixture, date)
  }
}

// A derby that holds its day can still be rebooked there, and the plan takes none of its rest.
spec fn keeps_held_days(before: Season, after: Season, today: Date) -> Bool {
  every derby, day in before.league.derbies {
    if holds_day(before, derby, day, today) {
      after.is_free(derby, day) and after.leaves_rest(derby, day) == before.leaves_rest(derby, day)
    }
  }
}

spec fn is_waiting(season: Season, fixture: Fixture) -> Bool {
  is_pairing(season.league, fixture) and season.statuses.get(fixture) is none | some(:postponed(_))
}
