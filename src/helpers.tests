// What the tests of several modules share.
import random
import time { Date }
import ./league { Fixture, League }
import ./league_file
import ./season { Bye, Rounds, Season }

pub fn day(text: Str) -> Date { Date.parse(text) else panic("a test has a bad date") }

// Week 0 is Saturday 4 September 2027.
pub fn week(number: Int) -> Date {
  day("2027-09-04").plus_days(7 * number) else panic("a test has a bad week")
}

pub fn versus(league: League, home: Str, away: Str) -> Fixture {
  Fixture {
    home: league.find_team(home) else panic("a test has a bad team"),
    away: league.find_team(away) else panic("a test has a bad team"),
  }
}

// Six playing dates, and weeks 6 and 7 to spare. Ash and Ash II share a ground.
pub fn small_league_text(above: Str = "", below: Str = "") -> Text {
  """
    dates: {week(0)} to {week(5)} weekly
    spare: {week(6)}, {week(7)}
    {above}
    division: One
    team: Ash at Mill Lane
    team: Birch at The Rec
    team: Cedar at Hill Top
    team: Deal at Seaside
    division: Two
    team: Ash II at Mill Lane
    team: Elm at The Green
    {below}
    """
}

pub fn small_league(above: Str = "", below: Str = "") -> League {
  league_file.parse(small_league_text(above, below))
}

// Teams T0, T1 and so on, in divisions of these sizes. Each has its own ground, G0, G1 and so on,
// except that the first team of each pair in `sharing` plays at the second's.
pub fn numbered_league(sizes: [Int], weeks: Int, sharing: [(Int, Int)] = []) -> League {
  var text = "dates: {week(0)} to {week(weeks - 1)} weekly\n", team = 0
  for division, size in sizes {
    text += "division: D{division}\n"
    for _ in 0..size {
      ground = sharing.first_where(pair => pair.0 == team).map(pair => pair.1) else team
      text += "team: T{team} at G{ground}\n"
      team += 1
    }
  }

  league_file.parse(text)
}

pub type Small = Int where 0 <= it < 16
pub type DivisionSize = Int where 2 <= it <= 5

// The makings of a generated league, which is often too crowded to schedule in full.
pub data Sketch {
  sizes: [DivisionSize; 2],
  weeks: Small,
  sharing: List<(Small, Small)>,
  closures: List<(Small, Small)>,
  absences: List<(Small, Small)>,
  derbies: List<(Small, Small, Small)>,
  blocked: Small?,
}

pub fn Sketch.league(self) -> League {
  sharing = @sharing.map(pair => (Int(pair.0), Int(pair.1)))
  var league = numbered_league(@sizes.map(size => Int(size)), @weeks + 1, sharing)
  league.spare_dates.add(week(16))
  if @blocked is some(number) { league.blocked_dates.add(week(number)) }
  for (ground, number) in @closures {
    league.closures.add((ground % league.grounds.size, week(number)))
  }

  for (team, number) in @absences {
    league.absences.add((team % league.teams.size, week(number)))
  }

  for (home, away, number) in @derbies {
    derby = Fixture { home: home % league.teams.size, away: away % league.teams.size }
    if league.has_fixture(derby) { league.derbies[derby] = week(number) }
  }

  league
}

// A season as hand edits might leave it, with matches that are postponed, clashing or missing,
// derbies on the wrong day, and any number of byes. Some of its dates aren't Saturdays.
pub fn edited_season(league: League, seed: Int) -> Season {
  var rng = random.new(seed), rounds = Rounds {}
  for fixture in league.fixtures() {
    if rng.chance(0.9) { rounds.by_fixture[fixture] = rng.below(12) }
  }

  for _ in 0..rng.below(league.teams.size) {
    date = if rng.chance(0.8) { some(any_date(edit rng)) } else { none }
    rounds.byes.push(Bye { team: rng.below(league.teams.size), round: rng.below(12), date })
  }

  var season = Season(league, rounds), fixtures = league.fixtures()
  rng.shuffle(edit fixtures)
  for fixture in fixtures {
    match rng.below(8) {
      0 => {}
      1 => season.call_off(fixture, any_date(edit rng))
      else => season.restore(fixture, any_date(edit rng))
    }
  }

  season
}

fn any_date(edit rng: random.Rng) -> Date {
  weekday = if rng.chance(0.2) { rng.below(7) } else { 0 }
  week(rng.below(17)).plus_days(weekday) else panic("a test has a bad week")
}
