// Finds dates for all the waiting matches at once.
import time { Date }
import ./allot { Request, allot }
import ./league { Fixture }
import ./makeup
import ./season { Season, is_pairing }

// Books a plan for the waiting matches, and returns the queue, including those that are left out.
pub fn catch_up(edit season: Season, from: Date) -> List<Fixture> {
  claim every fixture: Fixture { result.has(fixture) == is_waiting(old season, fixture) }
  claim season.differs_only_among(old season, result) and season.keeps_derbies_of(old season)

  // A match is either left as it was or given one of its makeup dates. With the whole plan booked,
  // that date is clear of every other match, and leaves both teams their rest.
  claim every fixture in result {
    match season.date_of(fixture) {
      none => season.statuses.get(fixture) == (old season).statuses.get(fixture)
      some(date) => makeup.is_makeup_date(old season, fixture, date, from)
        and season.is_free(fixture, date)
        and season.leaves_rest(fixture, date)
    }
  }

  waiting = queue(season)
  fixtures = waiting.filter(fixture => not season.league.derbies.has(fixture))
  days = allot(fixtures.map(fixture => request_for(season, fixture, from)), season.league.rest)

  // The search isn't proved, so each date is checked against the season as it stands by then.
  for at, fixture in fixtures {
    date = Date.from_day_number(days[at] else continue)
    if not makeup.dates_for(season, fixture, from).has(date) { panic("a plan has a bad date") }
    makeup.rebook(edit season, fixture, date, from) catch _ { panic("a plan has a match twice") }
  }

  waiting
}

spec fn is_waiting(season: Season, fixture: Fixture) -> Bool {
  is_pairing(season.league, fixture) and season.statuses.get(fixture) is none | some(:postponed(_))
}

// The waiting matches by the date that they lost, with those that never had one last, and then in
// league order.
fn queue(season: Season) -> List<Fixture> {
  claim every fixture: Fixture { result.has(fixture) == is_waiting(season, fixture) }

  season.league.fixtures()
    .filter(fixture => season.statuses.get(fixture)?.held_date() is none)
    .sorted_by(fixture => match season.statuses.get(fixture) {
      some(:postponed(lost)) => Int(lost.day_number())
      else => Int.max_value()
    })
}

fn request_for(season: Season, fixture: Fixture, from: Date) -> Request {
  days = makeup.dates_for(season, fixture, from).map(date => date.day_number())
  Request { fixture, ground: season.league.ground_of(fixture), days }
}
