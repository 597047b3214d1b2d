// What keeps two matches apart. Everything that books, offers or plans a date asks here.
//
// The spec functions in season.stet and off_limits.stet say the same in their own words, so that
// the claims can check this. The Scorer counts each ground's matches by day, but only to guide the
// search for a new season.
import time { DayNumber }
import ./league { Fixture, League, RestDays }

pub type Shared = team | ground

// Two matches that share something can't be on one day. For a makeup, there also have to be `rest`
// clear days between them.
pub data Conflict { shared: Shared, rest: RestDays }

// A team needs its rest, but a ground can be used again the next day.
pub fn between(league: League, a: Fixture, b: Fixture) -> Conflict? {
  if a.shares_team_with(b) { return Conflict { shared: :team, rest: league.rest } }
  if league.ground_of(a) == league.ground_of(b) { return Conflict { shared: :ground, rest: 0 } }
  none
}

pub fn Conflict.is_too_close(self, a: DayNumber, b: DayNumber) -> Bool { (a - b).abs() <= @rest }
