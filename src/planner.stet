// Builds a new season.
import time { Date }
import ./arrange { arrange }
import ./league { Fixture, League }
import ./overflow { Wish }
import ./scoring { Scorer }
import ./season { Bye, Rounds, Season }
import ./timetable { Calendar, Timetable }

// The same league and seed always give the same season.
pub fn plan(league: League, seed: Int = 1) -> Season {
  // So a Season's claims are about this league's grounds, closures and blocked dates.
  claim identical(result.league, league)

  // A derby is on its day, or has no date.
  claim every derby, date in league.derbies {
    result.date_of(derby) == date or result.date_of(derby) is none
  }

  // Everyone in an odd division has two byes, and nobody in an even one has any.
  claim every id, team in league.teams {
    result.rounds.byes.count(bye => bye.team == id)
      == 2 * (league.teams.count(other => other.division == team.division) % 2)
  }

  season = propose(league, seed)
  if not keeps_derby_days(league, season) { panic("the planner moved a derby") }
  if not has_equal_byes(league, season.rounds.byes) { panic("the planner gave unequal byes") }
  season
}

fn keeps_derby_days(league: League, season: Season) -> Bool {
  every derby, date in league.derbies { (season.date_of(derby) else date) == date }
}

fn has_equal_byes(league: League, byes: [Bye]) -> Bool {
  every id, team in league.teams {
    byes.count(bye => bye.team == id)
      == if league.teams.count(other => other.division == team.division) % 2 == 1 { 2 } else { 0 }
  }
}

fn propose(league: League, seed: Int) -> Season {
  claim identical(result.league, league)

  calendar = Calendar(league)
  derbies = playable_derbies(league)
  drawn = List.filled_by(league.divisions.size, id => Timetable(league, id, calendar))
  timetables = arrange(drawn, Scorer(league, derbies, calendar), calendar, seed)
  (rounds, wishes) = read_off(timetables, calendar)

  // A derby that's refused stays without a date. Any other match gets a second chance.
  var season = Season(league, rounds)
  for derby, date in league.derbies {
    season.book(derby, date) catch _ {}
  }

  others = wishes.filter(wish => not league.derbies.has(wish.fixture))
  for wish in others {
    if wish.date is some(date) {
      season.book(wish.fixture, date) catch _ {}
    }
  }

  overflow.place_all(edit season, others)
  season
}

// The derbies that can have their days. Of two that clash, the one that was entered first wins.
fn playable_derbies(league: League) -> Map<Fixture, Date> {
  var trial = Season(league), playable = Map<Fixture, Date>()
  for derby, date in league.derbies {
    trial.book(derby, date) catch _ { continue }
    playable[derby] = date
  }

  playable
}

fn read_off(timetables: [Timetable], calendar: Calendar) -> (Rounds, List<Wish>) {
  var rounds = Rounds {}, wishes = List<Wish>()
  for timetable in timetables {
    for round in 0..timetable.draw.round_count() {
      date = timetable.date_of(round, calendar)
      for seat, team in timetable.teams {
        game = timetable.draw.games[seat][round]
        if timetable.draw.is_bye(game) {
          rounds.byes.push(Bye { team, round, date })
        } else if game.is_home {
          fixture = Fixture { home: team, away: timetable.teams[game.opponent] }
          rounds.by_fixture[fixture] = round
          wishes.push(Wish { fixture, date })
        }
      }
    }
  }

  (rounds, wishes)
}
