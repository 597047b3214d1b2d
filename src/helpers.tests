// What the tests of several modules share.
import time { Date }
import ./league { Fixture, League }
import ./league_file

pub fn day(text: Str) -> Date { Date.parse(text) else panic("a test has a bad date") }

// Week 0 is Saturday 4 September 2027.
pub fn week(number: Int) -> Date {
  day("2027-09-04").plus_days(7 * number) else panic("a test has a bad week")
}

pub fn versus(league: League, home: Str, away: Str) -> Fixture {
  Fixture {
    home: league.find_team(home) else panic("a test has a bad team"),
    away: league.find_team(away) else panic("a test has a bad team"),
  }
}

// Six playing dates, and weeks 6 and 7 to spare. Ash and Ash II share a ground.
pub fn small_league_text(above: Str = "", below: Str = "") -> Text {
  """
    dates: {week(0)} to {week(5)} weekly
    spare: {week(6)}, {week(7)}
    {above}
    division: One
    team: Ash at Mill Lane
    team: Birch at The Rec
    team: Cedar at Hill Top
    team: Deal at Seaside
    division: Two
    team: Ash II at Mill Lane
    team: Elm at The Green
    {below}
    """
}

pub fn small_league(above: Str = "", below: Str = "") -> League {
  league_file.parse(small_league_text(above, below))
}
