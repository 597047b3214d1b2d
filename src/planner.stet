// Builds a new season.
import time { Date }
import ./arrange { Tactic, arrange }
import ./draw { Round }
import ./league { Fixture, League }
import ./overflow { Wish }
import ./season { Rounds, Season, are_apart, have_four_teams, is_allowed }
import ./spells
import ./timetable { Calendar, Timetable }

// The same league and seed always give the same season.
pub fn plan(league: League, seed: Int = 1) -> Season {
  proved require league.has_every_division()

  // So a Season's claims are about this league's grounds, closures and blocked dates.
  claim identical(result.league, league)

  // A derby is on its day, or has no date.
  claim every derby, date in league.derbies {
    result.date_of(derby) == date or result.date_of(derby) is none
  }

  // It has its day unless that's blocked, its ground is closed, one of its teams is unavailable, or
  // an earlier derby is in the way.
  claim every at in 0..league.derbies.size { is_derby_settled(result, at) }

  claim has_equal_byes(league, result.rounds)
  claim has_one_game_a_round(league, result.rounds)
  claim result.keeps_days_off()

  // It's one of the seasons that were finished, and none of those is better.
  claim any book_rounds returned kept {
    identical(kept.season, result)
      and every book_rounds returned found { kept.flaws() <= found.flaws() }
  }

  // So no match is given up for shorter spells or an even spread.
  claim every book_rounds returned found { result.missing().size <= found.season.missing().size }

  derbies_only = with_derbies(league)
  calendar = Calendar(league)
  drawn = List.filled_by(league.divisions.size, id => Timetable(league, id, calendar))
  derbies = playable_derbies(derbies_only)

  // With days to spare, the rounds first keep their even spread, and only move if that falls short.
  has_spare_days = drawn.any(timetable => timetable.days.size < calendar.playing_days.size)
  tactic: Tactic = if has_spare_days { :keep_spread } else { :no_spare_days }
  even = arrange(drawn, league, derbies, calendar, tactic, seed)
  var best = book_rounds(derbies_only, even, calendar)
  if has_spare_days and not is_good_enough(best.season) {
    moved = arrange(drawn, league, derbies, calendar, :move_rounds, seed)
    best = better_of(best, book_rounds(derbies_only, moved, calendar))
  }

  // The search only sees the rounds' own dates. So in a crowded season, the opening draw may end up
  // with more matches fitted in, or with shorter spells.
  if not is_good_enough(best.season) {
    best = better_of(best, book_rounds(derbies_only, drawn, calendar))
  }

  proof derbies_stay_settled(derbies_only, best.season)
  best.season
}

// A finished season, and whether every round has its day in the even spread.
data Candidate { season: Season, is_even: Bool }

// In order of importance, so the better of two seasons has the lesser flaws.
data Flaws { missing: Int, worst_excess: Int, teams_with_long_spell: Int, is_uneven: Bool }

Flaws is Ordered

fn Candidate.flaws(self) -> Flaws {
  excesses = excess_by_team(@season)
  Flaws {
    missing: @season.missing().size,
    worst_excess: excesses.max() else 0,
    teams_with_long_spell: excesses.count(excess => excess > 0),
    is_uneven: not @is_even,
  }
}

// A tie goes to the first.
fn better_of(take first: Candidate, take second: Candidate) -> Candidate {
  if second.flaws() < first.flaws() { second } else { first }
}

// Whether to stop looking for a better season: every match but a derby has a date, and nobody has
// three in a row. It may still have Flaws, if a derby can't be played or its rounds have moved.
fn is_good_enough(season: Season) -> Bool {
  season.missing().all(fixture => season.league.derbies.has(fixture))
    and excess_by_team(season).all(excess => excess == 0)
}

// By team, how many matches too long its longest spell is.
fn excess_by_team(season: Season) -> List<Int> {
  List.filled_by(season.league.teams.size, team => {
    spells.excess(spells.longest(season.appearances_of(team)))
  })
}

// A derby that was refused stays without a date. Any other match gets a second chance.
fn book_rounds(derbies_only: Season, timetables: [Timetable], calendar: Calendar) -> Candidate {
  spec league = derbies_only.league
  proved require league.has_every_division() and timetables.size == league.divisions.size
  proved require every division, timetable in timetables { timetable.is_for(league, division) }
  claim result.season.keeps_derbies_of(derbies_only) and result.season.keeps_days_off()
  claim has_equal_byes(league, result.season.rounds)
  claim has_one_game_a_round(league, result.season.rounds)

  var season = copy derbies_only
  (rounds, wishes) = read_off(season.league, timetables, calendar, season)
  spec drawn_rounds = rounds
  season.set_rounds(rounds)

  others = wishes.filter(wish => not season.league.derbies.has(wish.fixture))
  for wish in others {
    invariant season.keeps_derbies_of(derbies_only)
      and identical(season.rounds, drawn_rounds)
      and season.keeps_days_off()

    if wish.date is some(date) and not season.rounds.has_bye_on(date, wish.fixture) {
      season.book(wish.fixture, date) catch _ {}
    }
  }

  overflow.place_all(edit season, others)
  is_even =
    timetables.all(timetable => timetable.days == calendar.spread(timetable.draw.round_count()))
  Candidate { season, is_even }
}

// Whether the league file's derby at this position has its day if it can, and no date if it can't.
spec fn is_derby_settled(season: Season, at: Int) -> Bool {
  derbies = season.league.derbies.entry_list()
  derby = derbies.get(at) else return false
  can_be_played = is_allowed(season.league, derby.key, derby.value) and every before in 0..at {
    season.date_of(derbies[before].key) != derby.value
      or are_apart(season.league, derby.key, derbies[before].key)
  }

  season.date_of(derby.key) == if can_be_played { some(derby.value) } else { none }
}

proof fn derbies_stay_settled(before: Season, after: Season) {
  require after.keeps_derbies_of(before)
  require every at in 0..before.league.derbies.size { is_derby_settled(before, at) }
  claim every at in 0..after.league.derbies.size { is_derby_settled(after, at) }
}

// Everyone in an odd division has two byes, and nobody in an even one has any.
spec fn has_equal_byes(league: League, rounds: Rounds) -> Bool {
  every id, team in league.teams {
    rounds.byes.count(bye => bye.team == id) == byes_due(league, team.division)
  }
}

spec fn byes_due(league: League, division: Int) -> Int {
  2 * (league.teams.count(team => team.division == division) % 2)
}

// Every match is in a round, and no team has two matches, two byes, or one of each in any round.
spec fn has_one_game_a_round(league: League, rounds: Rounds) -> Bool {
  (every fixture: Fixture {
    rounds.by_fixture.has(fixture) == league.has_fixture(fixture)
  })
    and rounds.byes.all_distinct(bye => (bye.team, bye.round))
    and every fixture, round in rounds.by_fixture {
      (every bye in rounds.byes {
        bye.round != round or (bye.team != fixture.home and bye.team != fixture.away)
      })
        and every other, other_round in rounds.by_fixture {
          other == fixture or other_round != round or have_four_teams(fixture, other)
        }
    }
}

// A season with only its derbies. Of two that clash, the one that was entered first wins.
fn with_derbies(league: League) -> Season {
  claim identical(result.league, league)
  claim every at in 0..league.derbies.size { is_derby_settled(result, at) }

  var season = Season(league)
  derbies = league.derbies.entry_list()
  for at, derby in derbies {
    invariant identical(season.league, league)
    invariant every done in 0..at { is_derby_settled(season, done) }
    invariant every fixture, status in season.statuses {
      status is :booked(_) and any done in 0..at { derbies[done].key == fixture }
    }

    season.book(derby.key, derby.value) catch _ {}
  }

  season
}

// The derbies that have their days.
fn playable_derbies(season: Season) -> Map<Fixture, Date> {
  var playable = copy season.league.derbies
  playable.retain((derby, _) => season.date_of(derby) is not none)
  playable
}

fn read_off(
  league: League,
  timetables: [Timetable],
  calendar: Calendar,
  booked: Season,
) -> (Rounds, List<Wish>) {
  proved require every division, timetable in timetables { timetable.is_for(league, division) }
  proved require every team in league.teams { team.division < timetables.size }
  claim has_equal_byes(league, result.0) and has_one_game_a_round(league, result.0)
  claim every bye in result.0.byes { booked.is_day_off(bye) }

  var rounds = Rounds {}, wishes = List<Wish>()
  for division, timetable in timetables {
    invariant follows(league, rounds, timetables[..division])
    invariant rounds.byes.all_distinct(bye => (bye.team, bye.round))
    invariant every id, team in league.teams {
      rounds.byes.count(bye => bye.team == id)
        == if team.division < division { byes_due(league, team.division) } else { 0 }
    }

    invariant every fixture: Fixture {
      rounds.by_fixture.has(fixture)
        == (league.has_fixture(fixture) and league.teams[fixture.home].division < division)
    }

    byes = timetable.byes(calendar, booked)
    prove every bye in byes { league.teams.get(bye.team)?.division == division }

    rounds.byes.append(byes)
    add_matches(edit rounds.by_fixture, edit wishes, timetable, calendar)
  }

  (rounds, wishes)
}

fn add_matches(
  edit rounds: Map<Fixture, Round>,
  edit wishes: List<Wish>,
  timetable: Timetable,
  calendar: Calendar,
) {
  proved require timetable.is_seated()
  claim every fixture, round in rounds {
    (old rounds).get(fixture) == round or timetable.has_match(fixture, round)
  }

  claim every fixture: Fixture {
    rounds.has(fixture) == ((old rounds).has(fixture) or timetable.has_pair(fixture))
  }

  matches = timetable.matches()
  for (fixture, round) in matches {
    rounds[fixture] = round
    wishes.push(Wish { fixture, date: timetable.date_of(round, calendar) })
  }
}

// Each match and each bye is in the round that its division's timetable has it in.
spec fn follows(league: League, rounds: Rounds, timetables: [Timetable]) -> Bool {
  (every fixture, round in rounds.by_fixture {
    league.teams.get(fixture.home) is some(team)
      and timetables.get(team.division) is some(timetable)
      and timetable.has_match(fixture, round)
  })
    and every bye in rounds.byes {
      league.teams.get(bye.team) is some(team)
        and timetables.get(team.division) is some(timetable)
        and timetable.has_bye(bye.team, bye.round)
    }
}
