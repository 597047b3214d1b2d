// Finds dates for all the waiting matches at once.
import time { Date }
import ./allot { Request, allot }
import ./league { Fixture }
import ./makeup
import ./none_last
import ./off_limits { OffLimits, crowds_a_derby, holds_day, is_lost_day }
import ./season { Season, is_pairing }

// Books a plan for the waiting matches, and returns the queue, including those that are left out.
pub fn catch_up(edit season: Season, from: Date, today: Date) -> List<Fixture> {
  claim every fixture: Fixture { result.has(fixture) == is_waiting(old season, fixture) }
  claim season.differs_only_among(old season, result) and season.keeps_derbies_of(old season)

  claim every fixture in result { is_left_or_made_up(old season, season, fixture, from) }
  claim every fixture in result {
    if season.date_of(fixture) is some(date) { not is_lost_day(old season, fixture, date) }
  }

  claim every fixture in result {
    if season.date_of(fixture) is some(date) {
      not crowds_a_derby(old season, fixture, date, today)
    }
  }

  // A derby that holds its day can still be rebooked there, and the plan takes none of its rest.
  claim keeps_held_days(old season, season, today)

  waiting = queue(season)
  fixtures = waiting.filter(fixture => not season.league.derbies.has(fixture))
  off_limits = OffLimits(season, today)
  requests = fixtures.map(fixture => request_for(season, fixture, from, off_limits))
  days = allot(requests, season.league)

  for at, fixture in fixtures {
    invariant season.differs_only_among(old season, fixtures)
    invariant every other in waiting { is_left_or_made_up(old season, season, other, from) }
    invariant every other in waiting {
      if season.date_of(other) is some(given) { not is_lost_day(old season, other, given) }
    }

    invariant every other in waiting {
      if season.date_of(other) is some(given) {
        not crowds_a_derby(old season, other, given, today)
      }
    }

    invariant keeps_held_days(old season, season, today)

    date = Date.from_day_number(days[at] else continue)
    if off_limits.has(season.league, fixture, date) { panic("a plan has a date that's off limits") }
    spec before = season
    book_makeup(edit season, fixture, date, from)
    proof had_it_at_first(old season, before, fixture, date, from)
    prove every other in waiting { is_left_or_made_up(old season, season, other, from) } by {
      spoils_no_other(before, season, fixture, date, other)
    }

    proof spares_derbies(old season, before, season, fixture, date, today)
  }

  waiting
}

// The search isn't proved, so each of its dates is checked against the season as it stands by then.
fn book_makeup(edit season: Season, fixture: Fixture, date: Date, from: Date) {
  claim makeup.is_makeup_date(old season, fixture, date, from)
  claim (old season).date_of(fixture) is none and season.date_of(fixture) == date
  claim season.differs_only_in(old season, fixture)

  if not makeup.dates_for(season, fixture, from).has(date) { panic("a plan has a bad date") }
  makeup.rebook(edit season, fixture, date, from) catch _ { panic("a plan has a match twice") }
}

// The match is as it was, or has one of its makeup dates. With the whole plan booked, that date is
// clear of every other match, and leaves both teams their rest.
spec fn is_left_or_made_up(before: Season, after: Season, fixture: Fixture, from: Date) -> Bool {
  match after.date_of(fixture) {
    none => after.statuses.get(fixture) == before.statuses.get(fixture)
    some(date) => makeup.is_makeup_date(before, fixture, date, from)
      and after.is_free(fixture, date)
      and after.leaves_rest(fixture, date)
  }
}

spec fn keeps_held_days(before: Season, after: Season, today: Date) -> Bool {
  every derby, day in before.league.derbies {
    if holds_day(before, derby, day, today) {
      after.is_free(derby, day) and after.leaves_rest(derby, day) == before.leaves_rest(derby, day)
    }
  }
}

// Booking a match that crowds no derby leaves each held day as free and as rested as it was.
proof fn spares_derbies(
  start: Season,
  before: Season,
  after: Season,
  fixture: Fixture,
  date: Date,
  today: Date,
) {
  require identical(before.league, start.league) and keeps_held_days(start, before, today)
  require after.differs_only_in(before, fixture) and after.date_of(fixture) == date
  require is_waiting(before, fixture) and not crowds_a_derby(start, fixture, date, today)
  claim keeps_held_days(start, after, today)
}

// Booking matches only takes makeup dates away from the rest.
proof fn had_it_at_first(start: Season, now: Season, fixture: Fixture, date: Date, from: Date) {
  require identical(now.league, start.league)
    and now.statuses.get(fixture) == start.statuses.get(fixture)
  require every other, status in start.statuses {
    status is :postponed(_) or now.statuses.get(other) == status
  }

  require makeup.is_makeup_date(now, fixture, date, from)
  claim makeup.is_makeup_date(start, fixture, date, from)
}

// A match that's clear of the others, and rested from them, leaves them clear and rested too.
proof fn spoils_no_other(
  before: Season,
  after: Season,
  fixture: Fixture,
  date: Date,
  other: Fixture,
) {
  require after.differs_only_in(before, fixture) and after.date_of(fixture) == date
  require before.is_free(fixture, date) and before.leaves_rest(fixture, date)
  claim after.is_free(fixture, date) and after.leaves_rest(fixture, date)
  claim if other != fixture and before.date_of(other) is some(held) {
    if before.is_free(other, held) and before.leaves_rest(other, held) {
      after.is_free(other, held) and after.leaves_rest(other, held)
    }
  }
}

spec fn is_waiting(season: Season, fixture: Fixture) -> Bool {
  is_pairing(season.league, fixture) and season.statuses.get(fixture) is none | some(:postponed(_))
}

// The waiting matches by the date that they lost, with those that never had one last, and then in
// league order.
fn queue(season: Season) -> List<Fixture> {
  claim every fixture: Fixture { result.has(fixture) == is_waiting(season, fixture) }

  season.league.fixtures()
    .filter(fixture => season.statuses.get(fixture)?.held_date() is none)
    .sorted_by(fixture => none_last.date(season.statuses.get(fixture)?.lost_date()))
}

fn request_for(season: Season, fixture: Fixture, from: Date, off_limits: OffLimits) -> Request {
  days = makeup.dates_for(season, fixture, from)
    .filter(date => not off_limits.has(season.league, fixture, date))
    .map(date => date.day_number())
  Request { fixture, days }
}
