import random
import ./helpers { Sketch, Small, day, numbered_league, small_league, versus, week }

test "a division fits into as many dates as it has rounds" {
  size = each(2..10)
  season = plan(numbered_league([size], weeks: 2 * (size.round_up(2) - 1)))
  expect season.missing().is_empty() and season.statuses.size == size * (size - 1)
}

test "with too few dates, the rest are missing and the byes are still equal" {
  season = plan(numbered_league([5], weeks: 7))
  expect season.statuses.size == 14 and season.missing().size == 6
  expect season.rounds.byes.map(bye => bye.team).sorted() == [0, 0, 1, 1, 2, 2, 3, 3, 4, 4]
}

test "of two derbies that clash, the first is booked and the second gets no date" {
  league = small_league(below: "derby: Ash v Birch on {week(2)}\nderby: Ash II v Elm on {week(2)}")
  season = plan(league)
  expect season.date_of(versus(league, "Ash", "Birch")) == week(2)
  expect season.missing().has(versus(league, "Ash II", "Elm"))
}

test "a derby that can't be played gets no date, and leaves its day to a later one" {
  league = small_league(
    "blocked: {week(1)}",
    """
      closed: Seaside on {week(2)}
      derby: Deal v Ash on {week(2)}
      derby: Ash v Birch on {week(2)}
      derby: Cedar v Birch on {week(1)}
      """,
  )
  season = plan(league)
  expect league.derbies.keys().map(derby => season.date_of(derby)) == [none, week(2), none]
}

test "in any league, each round gives a team one match or a bye, on playing dates" (
  sketch: Sketch,
) {
  league = sketch.league()
  season = plan(league)
  for id, team in league.teams {
    var rounds = season.rounds.byes.filter(bye => bye.team == id).map(bye => bye.round)
    for fixture, round in season.rounds.by_fixture {
      if fixture.involves(id) { rounds.push(round) }
    }

    round_count = 2 * (sketch.sizes[team.division].round_up(2) - 1)
    expect rounds.sorted() == List.filled_by(round_count, round => round)
  }

  for fixture in league.fixtures() {
    date = season.date_of(fixture) else continue
    expect league.playing_dates.has(date) or league.derbies.get(fixture) == date
  }
}

// A team's matches in order of date, as in "HAHHA".
fn venues(season: Season, team: Size) -> Text {
  season.league.fixtures()
    .filter(fixture => fixture.involves(team))
    .filter_map(fixture => season.date_of(fixture).map(date => (date, fixture.home == team)))
    .sorted()
    .map(((_, is_home)) => if is_home { "H" } else { "A" })
    .join("")
}

fn expect_complete_with_short_spells(season: Season) {
  expect season.missing().is_empty()
  for team in 0..season.league.teams.size {
    expect not venues(season, team).contains("HHH") and not venues(season, team).contains("AAA")
  }
}

test "every ground can be shared, with no date to spare" {
  sharing = List.filled_by(8, team => (Int(team) + 8, team * 3 % 8))
  expect_complete_with_short_spells(plan(numbered_league([8, 8], 14, sharing)))
}

test "rounds are rearranged around closures and derbies, with no date to spare" {
  var league = numbered_league([8, 7], 14, [(8, 0), (9, 3)])
  for closure in [(1, week(0)), (2, week(0)), (4, week(5)), (6, week(13))] {
    league.closures.add((closure.0, closure.1))
  }

  league.derbies[versus(league, "T1", "T2")] = week(7)
  league.derbies[versus(league, "T8", "T14")] = week(3)
  expect_complete_with_short_spells(plan(league))
}

test "a derby may be on a day when nobody else plays" {
  league = small_league(below: "derby: Birch v Deal on 2027-09-15")
  season = plan(league)
  expect season.missing().is_empty()
  expect season.date_of(versus(league, "Birch", "Deal")) == day("2027-09-15")
}

test "the seed decides the season" {
  league = numbered_league([6], weeks: 10)
  expect plan(league, seed: 7).statuses == plan(league, seed: 7).statuses
  expect plan(league, seed: 7).statuses != plan(league, seed: 8).statuses
}

test "a whole division on one ground plays one match a day" {
  size = each(3..=6)
  sharing = List.filled_by(size, team => (Int(team), 0))
  expect plan(numbered_league([size], size * (size - 1), sharing)).missing().is_empty()
}

test "a bye is a day off, and no match is left out if another playing date is free" (
  sketch: Sketch,
) {
  league = sketch.league()
  season = plan(league)
  for fixture in league.fixtures() {
    for date in league.playing_dates {
      if season.rounds.byes.any(bye => fixture.involves(bye.team) and bye.date == date) {
        expect season.date_of(fixture) != date
      } else if season.date_of(fixture) is none and not league.derbies.has(fixture) {
        expect season.obstacle(fixture, date) is not none
      }
    }
  }
}

// Only T4 is free on the first three dates, and it has just two byes.
test "a bye has no date if the team has a derby on its round's" {
  var league = numbered_league([5], weeks: 10)
  for at, (home, away) in [(0, 1), (2, 3), (0, 2), (1, 3), (0, 3), (1, 2)] {
    league.derbies[versus(league, "T{home}", "T{away}")] = week(at / 2)
  }

  season = plan(league)
  for derby, date in league.derbies { expect season.date_of(derby) == date }
  expect season.rounds.byes.size == 10
  for bye in season.rounds.byes {
    expect bye.date == if bye.round < 3 and bye.team != 4 { none } else { some(week(bye.round)) }
  }
}

test "with nothing in the way, nobody has three in a row" (
  size: Small,
  spare_weeks: Small,
  seed: u16,
) {
  team_count = 2 + size % 7
  weeks = 2 * (team_count.round_up(2) - 1) + spare_weeks
  expect_complete_with_short_spells(plan(numbered_league([team_count], weeks), seed))
}

fn unarranged(league: League) -> Season {
  calendar = Calendar(league)
  drawn = List.filled_by(league.divisions.size, id => Timetable(league, id, calendar))
  book_rounds(with_derbies(league), drawn, calendar).season
}

test "rearranging loses no match, and only lengthens a long spell to gain one" (
  sketch: Sketch,
  seed: u16,
) {
  set_time_limit(120s)
  league = sketch.league()
  (before, after) = (unarranged(league), plan(league, seed))
  expect after.missing().size <= before.missing().size
  if after.missing().size == before.missing().size {
    expect longest_spell(after) <= max(longest_spell(before), 2)
  }
}

test "the opening draw is kept if it fits more matches in" {
  var league = numbered_league([4], weeks: 5)
  for (home, away, number) in [("T0", "T2", 3), ("T3", "T1", 1), ("T0", "T3", 3)] {
    league.derbies[versus(league, home, away)] = week(number)
  }

  expect plan(league).missing().size == 2
}

test "a shared ground isn't booked twice when one spelling of it was pasted in" {
  pasted = each("St Mary\u{2019}s", "St Mary's\u{200b}")
  league = small_league(below: "team: Fir at St Mary's\nteam: Gorse at {pasted}")
  var season = Season(league)
  season.book(versus(league, "Fir", "Elm"), week(0))
  expect season.obstacle(versus(league, "Gorse", "Ash II"), week(0)) is some(:ground_taken(_))
}

fn longest_spell(season: Season) -> Int {
  var longest = 0
  for team in 0..season.league.teams.size {
    played = venues(season, team)
    while played.contains("H".repeat(longest + 1)) or played.contains("A".repeat(longest + 1)) {
      longest += 1
    }
  }

  longest
}

test "with three teams at every ground, rearranging doesn't lengthen a spell for nothing" {
  set_time_limit(120s)
  sharing = List.filled_by(48, team => (Int(team), team % 16))
  season = plan(numbered_league([12, 12, 12, 12], 26, sharing))
  expect season.missing().size == 112 and longest_spell(season) <= 5
}

test "byes are put where teams are unavailable, with no date to spare" {
  var league = numbered_league([7], weeks: 14)
  for team in 0..4 { league.absences.add((team, week(3 * team + 1))) }
  expect plan(league).missing().is_empty()
}

test "two teams that are unavailable on one date lose just one match" {
  var league = numbered_league([8], weeks: 14)
  for team in 0..2 { league.absences.add((team, week(5))) }
  expect plan(league, seed: each(1..=3)).missing().size == 1
}

// Where a team's matches and byes fall among the unblocked playing dates, in order. A day that
// isn't one of them counts as the next that is.
fn places_of(season: Season, team: Size) -> List<Int> {
  league = season.league
  open = league.playing_dates.keys().filter(date => not league.blocked_dates.has(date))
  matches = league.fixtures().filter(f => f.involves(team)).filter_map(f => season.date_of(f))
  byes = season.rounds.byes.filter(bye => bye.team == team).filter_map(bye => bye.date)
  (matches + byes).sorted().map(date => Int(open.count(other => other < date)))
}

fn gaps_between(places: [Int]) -> List<Int> {
  List.filled_by(places.size - 1, at => places[at + 1] - places[at])
}

fn expect_evenly_spread(season: Season, team: Size, date_count: Int) {
  places = places_of(season, team)
  expect places.first() == 0 and places.last() == date_count - 1
  gaps = gaps_between(places).sorted()
  expect gaps[0] >= 1 and gaps[gaps.size - 1] - gaps[0] <= 1
}

test "with nothing in the way, rounds are evenly spread from the first date to the last" (
  sizes: (Small, Small),
  spare_weeks: u8,
  blocked: List<u8>,
  seed: Int,
) {
  set_time_limit(120s)
  (first, second) = (2 + sizes.0 % 7, 2 + sizes.1 % 3)
  date_count = 2 * (max(first, second).round_up(2) - 1) + spare_weeks % 40
  blocked_weeks = Set.of(blocked.map(number => Int(number) % date_count))
  var league = numbered_league([first, second], date_count + blocked_weeks.size)
  for number in blocked_weeks { league.blocked_dates.add(week(number)) }
  if seed % 2 == 0 { league.spare_dates.extend([week(-1), week(99)]) }

  season = plan(league, seed)
  expect season.missing().is_empty()
  for team in 0..league.teams.size { expect_evenly_spread(season, team, date_count) }
}

type Hindrance = closure | absence | derby | midweek_derby | shared_ground

// A derby can be half a gap from its round's date, and a match that moves goes to the next date.
test "with one thing in the way, nobody waits more than half as long again, and a date" (
  hindrance: Hindrance,
  size: Small,
  spare_weeks: Small,
  when: u8,
  seed: u16,
) {
  set_time_limit(120s)
  team_count = 4 + size % 3
  rounds = 2 * (team_count.round_up(2) - 1)
  weeks = 2 * rounds + 2 * spare_weeks
  sharing: List<(Int, Int)> = if hindrance is :shared_ground { [(1, 0)] } else { [] }
  var league = numbered_league([team_count], weeks, sharing)
  (date, derby) = (week(when % weeks), versus(league, "T0", "T1"))
  match hindrance {
    :closure => league.closures.add((0, date))
    :absence => league.absences.add((0, date))
    :derby => league.derbies[derby] = date
    :midweek_derby => league.derbies[derby] = date.plus_days(-3) else panic("a test has a bad day")
    :shared_ground => {}
  }

  season = plan(league, seed)
  expect_complete_with_short_spells(season)
  even_gap = (weeks - 1).ceil_div(rounds - 1)
  leeway = even_gap / 2 + 1
  for team in 0..team_count {
    places = places_of(season, team)
    expect places[0] <= leeway and places[rounds - 1] >= weeks - 1 - leeway
    expect gaps_between(places).all(gap => gap <= even_gap + leeway)
  }
}

test "a derby between two rounds is in the nearer" {
  var league = numbered_league([5], weeks: 44)
  derby = versus(league, "T0", "T1")
  league.derbies[derby] = week(13)  // The rounds are in weeks 0, 4, 9, 14 and so on.
  expect plan(league, seed: each(1, 2, 3, 386)).rounds.by_fixture[derby] == 3
}

test "a match that a team is unavailable for is played beside its round" {
  var league = numbered_league([4], weeks: 42)
  league.absences.add((0, week(8)))
  season = plan(league, seed: each(0..4))
  expect places_of(season, 0) == [0, 7, 16, 24, 32, 41]
  expect_complete_with_short_spells(season)
}

test "two teams play their other match at the far end of the season from their derby" {
  (derby_day, other_week) = each(("2027-09-15", 9), ("2027-09-18", 9), ("2027-10-27", 0))
  var league = numbered_league([2], weeks: 10)
  league.derbies[versus(league, "T0", "T1")] = day(derby_day)
  expect plan(league, seed: each(1..=5)).date_of(versus(league, "T1", "T0")) == week(other_week)
}

test "short spells come before an even spread, which another division still has" {
  var league = numbered_league([4, 6], weeks: 30)
  for number in 0..20 { league.closures.add((0, week(number))) }
  season = plan(league, seed: each(1..=5))
  expect_complete_with_short_spells(season)
  for team in 4..10 { expect_evenly_spread(season, team, 30) }
}

test "a division is evenly spread even if another has too few dates" {
  season = plan(numbered_league([8, 4], weeks: 13), seed: each(1..=5))
  for team in 8..12 { expect_evenly_spread(season, team, 13) }
}

// The second search does no better than the opening draw here, and moves rounds to get that far.
test "the opening draw's even spread wins a tie with rounds that have moved" {
  var league = numbered_league([4], weeks: 7, sharing: [(2, 0), (3, 1)])
  league.derbies[versus(league, "T3", "T1")] = week(3)
  for number in [1, 3] { league.absences.add((0, week(number))) }
  season = plan(league)
  expect season.missing().size == 1 and longest_spell(season) == 2
  expect season.statuses == unarranged(league).statuses
}

// Four to six teams, two to a ground, with so much in the way that a season is seldom good enough.
fn awkward_league(seed: Int) -> League {
  var rng = random.new(seed)
  team_count = 4 + rng.below(3)
  weeks = 2 * (team_count.round_up(2) - 1) + rng.below(4)
  sharing = List.filled_by(team_count, team => (Int(team), team / 2))
  var league = numbered_league([team_count], weeks, sharing)
  for _ in 0..team_count {
    league.closures.add((rng.below(league.grounds.size), week(rng.below(weeks))))
    league.absences.add((rng.below(team_count), week(rng.below(weeks))))
  }

  if rng.chance(0.5) {
    league.derbies[versus(league, "T0", "T2")] = week(rng.below(weeks))
  }

  league
}

// A season, and its place in README.md's order, counted with none of the planner's code.
data Ranked { season: Season, rank: (Int, Int, Int, Bool) }

// The seasons that `plan` finishes, in the order that it tries them, up to the first that dates
// every match but an unplayable derby and has no long spell.
fn seasons_found(league: League, seed: Int) -> List<Ranked> {
  (derbies_only, calendar) = (with_derbies(league), Calendar(league))
  derbies = playable_derbies(derbies_only)
  drawn = List.filled_by(league.divisions.size, id => Timetable(league, id, calendar))
  has_spare_days = drawn.any(timetable => timetable.days != calendar.playing_days)
  tactics: List<Tactic?> = if has_spare_days {
    [:keep_spread, :move_rounds, none]
  } else {
    [:no_spare_days, none]
  }

  var found = List<Ranked>()
  for choice in tactics {
    timetables = match choice {
      some(tactic) => arrange(drawn, league, derbies, calendar, tactic, seed)
      none => drawn
    }

    season = book_rounds(derbies_only, timetables, calendar).season
    undated = league.fixtures().count(fixture => season.date_of(fixture) is none)
    long_spelled = List
      .filled_by(league.teams.size, team => venues(season, team))
      .count(played => played.contains("HHH") or played.contains("AAA"))
    has_moved =
      timetables.map(timetable => timetable.days) != drawn.map(timetable => timetable.days)
    rank = (Int(undated), max(longest_spell(season), 2), Int(long_spelled), has_moved)
    found.push(Ranked { season, rank })
    if undated == league.derbies.size - derbies.size and long_spelled == 0 { break }
  }

  found
}

test "the best of the seasons that were found is kept, and the first of equals" (
  league_seed: u32,
  seed: u16,
) {
  set_time_limit(120s)
  league = awkward_league(league_seed)
  best = seasons_found(league, seed).min_by(found => found.rank) else panic("a season was found")
  kept = plan(league, seed)
  expect kept.statuses == best.season.statuses and kept.rounds == best.season.rounds
}
