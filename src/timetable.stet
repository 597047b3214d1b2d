// A division's rounds laid on the calendar.
import time { Date }
import ./draw { Draw, Game, Round }
import ./league { DivisionId, Fixture, League, TeamId }
import ./season { Bye, Season }

pub type Day = Size  // A position in a Calendar's dates.

pub data Calendar {
  dates: List<Date>,        // In order. A derby's date is here even if it's not a playing date.
  playing_days: List<Day>,  // The days that a round may have, in order.
}

pub fn Calendar.new(league: League) -> Calendar {
  open = league.playing_dates.difference(league.blocked_dates)
  dates = open.union(Set.of(league.derbies.values())).keys().sorted()
  var playing_days = List<Day>()
  for day, date in dates {
    if open.has(date) { playing_days.push(day) }
  }

  Calendar { dates, playing_days }
}

// Days for that many rounds, spread evenly over the season. If there are too few, it's all of them.
pub fn Calendar.spread(self, round_count: Size) -> List<Day> {
  require round_count >= 2

  if @playing_days.size <= round_count { return @playing_days }
  last = @playing_days.size - 1
  List.filled_by(round_count, round => @playing_days[round * last / (round_count - 1)])
}

pub data Timetable {
  teams: List<TeamId>,  // By seat.
  draw: Draw,
  days: List<Day>,  // By round, and in order. Rounds past the end of this list have no date.
}

pub fn Timetable.new(league: League, division: DivisionId, calendar: Calendar) -> Timetable {
  claim result.is_for(league, division)

  teams = league.teams_in(division)
  draw = Draw(teams.size)
  days = calendar.spread(draw.round_count())
  Timetable { teams, draw, days }
}

// Each of the division's teams has one seat, and no other team has any.
pub spec fn Timetable.is_for(self, league: League, division: Int) -> Bool {
  @is_seated()
    and @teams.size == league.teams.count(team => team.division == division)
    and every id: TeamId {
      @teams.has(id) == (league.teams.get(id) is some(team) and team.division == division)
    }
}

pub spec fn Timetable.is_seated(self) -> Bool {
  @teams.size == @draw.team_count and @teams.all_distinct(team => team)
}

pub spec fn Timetable.has_teams_of(self, other: Timetable) -> Bool {
  @teams == other.teams and @draw.team_count == other.draw.team_count
}

pub fn Timetable.date_of(self, round: Round, calendar: Calendar) -> Date? {
  calendar.dates[try @days.get(round)]
}

// In order of round.
pub fn Timetable.matches(self) -> List<(Fixture, Round)> {
  proved require @is_seated()
  claim every (fixture, round) in result { @has_pair(fixture) and @has_match(fixture, round) }
  claim every fixture: Fixture {
    if @has_pair(fixture) {
      any found in result { found.0 == fixture }
    }
  }

  var found = List<(Fixture, Round)>()
  for round in 0..@draw.round_count() {
    for seat, team in @teams {
      invariant every (fixture, its_round) in found {
        @has_pair(fixture) and @has_match(fixture, its_round)
      }

      invariant every host in 0..@teams.size {
        every past, game in @draw.games[host] {
          if (past < round or (past == round and host < seat))
              and game.is_home
              and game.opponent < @teams.size {
            any entry in found {
              entry.0.home == @teams[host] and entry.0.away == @teams[game.opponent]
            }
          }
        }
      }

      game = @draw.games[seat][round]
      if game.is_home and not @draw.is_bye(game) {
        found.push((Fixture { home: team, away: @teams[game.opponent] }, round))
      }
    }
  }

  prove every fixture: Fixture {
    if @has_pair(fixture) {
      any entry in found { entry.0 == fixture }
    }
  } by {
    if @teams.find(fixture.home) is some(host) and @teams.find(fixture.away) is some(guest) {
      draw.has_every_game(@draw, host)
      prove @draw.games[host].has(Game { opponent: guest, is_home: true })
    }
  }

  found
}

// In order of round. A bye has no date if the team already has a match on its round's.
pub fn Timetable.byes(self, calendar: Calendar, booked: Season) -> List<Bye> {
  proved require @is_seated()
  claim every bye in result { @has_bye(bye.team, bye.round) and booked.is_day_off(bye) }
  claim result.all_distinct(bye => (bye.team, bye.round))
  claim every team in @teams {
    result.count(bye => bye.team == team) == 2 * (@teams.size % 2)
  }

  var found = List<Bye>()
  for round in 0..@draw.round_count() {
    for seat, team in @teams {
      invariant every bye in found {
        @has_bye(bye.team, bye.round)
          and booked.is_day_off(bye)
          and (bye.round < round or (bye.round == round and @teams[..seat].has(bye.team)))
      }

      invariant found.all_distinct(bye => (bye.team, bye.round))
      invariant every at, member in @teams {
        found.count(bye => bye.team == member) == @draw.games[at][..round + Int(at < seat)].count(
          game => game.opponent == @draw.team_count
        )
      }

      if @draw.is_bye(@draw.games[seat][round]) {
        var date = @date_of(round, calendar)
        if date is some(day) and booked.is_playing(team, day) { date = none }
        found.push(Bye { team, round, date })
      }
    }
  }

  prove every seat, team in @teams {
    found.count(bye => bye.team == team) == 2 * (@teams.size % 2)
  } by {
    draw.has_equal_byes(@draw, seat)
  }

  found
}

pub spec fn Timetable.has_pair(self, fixture: Fixture) -> Bool {
  @teams.has(fixture.home) and @teams.has(fixture.away) and fixture.home != fixture.away
}

pub spec fn Timetable.has_match(self, fixture: Fixture, round: Round) -> Bool {
  @game_of(fixture.home, round) is some(hosts)
    and @game_of(fixture.away, round) is some(guests)
    and hosts.is_home
    and not guests.is_home
    and @teams.get(hosts.opponent) == fixture.away
    and @teams.get(guests.opponent) == fixture.home
}

pub spec fn Timetable.has_bye(self, team: TeamId, round: Round) -> Bool {
  @game_of(team, round) is some(game) and game.opponent == @teams.size
}

pub spec fn Timetable.game_of(self, team: TeamId, round: Round) -> Game? {
  row = try @draw.games.get(try @teams.find(team))
  row.get(round)
}
