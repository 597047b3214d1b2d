// Builds a new season.
import time { Date }
import ./arrange { arrange }
import ./league { Fixture, League }
import ./overflow { Wish }
import ./scoring { Scorer }
import ./season { Bye, Rounds, Season, are_apart, is_allowed }
import ./timetable { Calendar, Timetable }

// The same league and seed always give the same season.
pub fn plan(league: League, seed: Int = 1) -> Season {
  // So a Season's claims are about this league's grounds, closures and blocked dates.
  claim identical(result.league, league)

  // A derby is on its day, or has no date.
  claim every derby, date in league.derbies {
    result.date_of(derby) == date or result.date_of(derby) is none
  }

  // It has its day unless that's blocked, its ground is closed, or an earlier derby is in the way.
  claim every at in 0..league.derbies.size { is_derby_settled(result, at) }

  // Everyone in an odd division has two byes, and nobody in an even one has any.
  claim every id, team in league.teams {
    result.rounds.byes.count(bye => bye.team == id)
      == 2 * (league.teams.count(other => other.division == team.division) % 2)
  }

  season = propose(league, seed)
  if not has_equal_byes(league, season.rounds.byes) { panic("the planner gave unequal byes") }
  season
}

// Whether the league file's derby at this position has its day if it can, and no date if it can't.
spec fn is_derby_settled(season: Season, at: Int) -> Bool {
  derbies = season.league.derbies.entry_list()
  derby = derbies.get(at) else return false
  can_be_played = is_allowed(season.league, derby.key, derby.value) and every before in 0..at {
    season.date_of(derbies[before].key) != derby.value
      or are_apart(season.league, derby.key, derbies[before].key)
  }

  season.date_of(derby.key) == if can_be_played { some(derby.value) } else { none }
}

fn has_equal_byes(league: League, byes: [Bye]) -> Bool {
  every id, team in league.teams {
    byes.count(bye => bye.team == id)
      == if league.teams.count(other => other.division == team.division) % 2 == 1 { 2 } else { 0 }
  }
}

fn propose(league: League, seed: Int) -> Season {
  claim identical(result.league, league)
  claim every at in 0..league.derbies.size { is_derby_settled(result, at) }

  calendar = Calendar(league)
  derbies = playable_derbies(league)
  drawn = List.filled_by(league.divisions.size, id => Timetable(league, id, calendar))
  timetables = arrange(drawn, Scorer(league, derbies, calendar), calendar, seed)
  (rounds, wishes) = read_off(timetables, calendar)

  // A derby that's refused stays without a date. Any other match gets a second chance.
  var season = with_derbies(league, rounds)
  spec settled = season
  others = wishes.filter(wish => not league.derbies.has(wish.fixture))
  for wish in others {
    invariant season.keeps_derbies_of(settled)

    if wish.date is some(date) {
      season.book(wish.fixture, date) catch _ {}
    }
  }

  overflow.place_all(edit season, others)
  season
}

// A season with only its derbies. Of two that clash, the one that was entered first wins.
fn with_derbies(league: League, take rounds: Rounds) -> Season {
  claim identical(result.league, league) and identical(result.rounds, old rounds)
  claim every at in 0..league.derbies.size { is_derby_settled(result, at) }
  claim every fixture, _ in result.statuses { league.derbies.has(fixture) }

  var season = Season(league, rounds)
  derbies = league.derbies.entry_list()
  for at, derby in derbies {
    invariant identical(season.league, league) and identical(season.rounds, old rounds)
    invariant every done in 0..at { is_derby_settled(season, done) }
    invariant every fixture, status in season.statuses {
      status is :booked(_) and any done in 0..at { derbies[done].key == fixture }
    }

    season.book(derby.key, derby.value) catch _ {}
  }

  season
}

// The derbies that can have their days.
fn playable_derbies(league: League) -> Map<Fixture, Date> {
  trial = with_derbies(league, Rounds {})
  var playable = copy league.derbies
  playable.retain((derby, _) => trial.date_of(derby) is not none)
  playable
}

fn read_off(timetables: [Timetable], calendar: Calendar) -> (Rounds, List<Wish>) {
  var rounds = Rounds {}, wishes = List<Wish>()
  for timetable in timetables {
    for round in 0..timetable.draw.round_count() {
      date = timetable.date_of(round, calendar)
      for seat, team in timetable.teams {
        game = timetable.draw.games[seat][round]
        if timetable.draw.is_bye(game) {
          rounds.byes.push(Bye { team, round, date })
        } else if game.is_home {
          fixture = Fixture { home: team, away: timetable.teams[game.opponent] }
          rounds.by_fixture[fixture] = round
          wishes.push(Wish { fixture, date })
        }
      }
    }
  }

  (rounds, wishes)
}
