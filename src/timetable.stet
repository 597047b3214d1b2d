// A division's rounds laid on the calendar.
import time { Date }
import ./draw { Draw, Round }
import ./league { DivisionId, League, TeamId }

pub type Day = Size  // A position in a Calendar's dates.

pub data Calendar {
  dates: List<Date>,        // In order. A derby's date is here even if it's not a playing date.
  playing_days: List<Day>,  // The days that a round may have, in order.
}

pub fn Calendar.new(league: League) -> Calendar {
  open = league.playing_dates.difference(league.blocked_dates)
  dates = open.union(Set.of(league.derbies.values())).keys().sorted()
  var playing_days = List<Day>()
  for day, date in dates {
    if open.has(date) { playing_days.push(day) }
  }

  Calendar { dates, playing_days }
}

// Days for that many rounds, spread evenly over the season. If there are too few, it's all of them.
pub fn Calendar.spread(self, round_count: Size) -> List<Day> {
  require round_count >= 2

  if @playing_days.size <= round_count { return @playing_days }
  last = @playing_days.size - 1
  List.filled_by(round_count, round => @playing_days[round * last / (round_count - 1)])
}

pub data Timetable {
  teams: List<TeamId>,  // By seat.
  draw: Draw,
  days: List<Day>,  // By round, and in order. Rounds past the end of this list have no date.
}

pub fn Timetable.new(league: League, division: DivisionId, calendar: Calendar) -> Timetable {
  teams = league.teams_in(division)
  draw = Draw(teams.size)
  days = calendar.spread(draw.round_count())
  Timetable { teams, draw, days }
}

pub fn Timetable.date_of(self, round: Round, calendar: Calendar) -> Date? {
  calendar.dates[try @days.get(round)]
}
