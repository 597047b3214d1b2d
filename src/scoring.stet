// Judges a set of timetables, and keeps the score up to date as they change a few teams at a time.
import time { Date }
import ./draw { Seat }
import ./league { Fixture, GroundId, League, TeamId }
import ./spells
import ./timetable { Calendar, Day, Timetable }

// A clash is a match that can't be played on its round's date. Strain is all that's merely
// unwelcome, and its unit is one team having two in a row at home or away.
pub data Score { clashes: Int = 0, strain: Int = 0 }

pub Score is Ordered

const same_half_strain = 1     // A pair meets twice in one half of the season.
const quick_return_strain = 2  // For each round by which a return match comes too soon.
const stray_derby_strain = 2   // A derby is played apart from the rest of its round.

// What a match adds by being this far into a spell at home or away.
table strain_in_spell(position: Int) -> Int {
  1    => 0
  2    => 1
  else => 8 * spells.excess(position)
}

// A stray is a match that's played apart from its round, because it's a derby or has to move. It
// can only be counted on to stay near that round if the days in between are kept free.
pub type Strays = stay_near | go_anywhere

data Derby { day: Day, opponent: TeamId, is_home: Bool }

// A day on which a team plays, or near which it does if the match has to move.
data Outing { day: Day, is_home: Bool, has_to_move: Bool = false }

// One team's season. Its score leaves out clashes with other teams at its ground.
data Diary { outings: List<Outing> = [], score: Score = Score {} }

data TeamSheet {
  ground: GroundId,
  derbies: List<Derby> = [],
  diary: Diary = Diary {},
  previous: Diary = Diary {},  // The diary before the latest `update`, for `undo`.
}

pub type Scorer {
  pub readonly total: Score = Score {},
  teams: List<TeamSheet>,
  // By ground and day, how many more matches it can hold. It's negative if there are clashes.
  room: List<List<Int>>,
  absentees: List<List<TeamId>>,  // By day, the teams that are unavailable.
  strays: Strays,
}

pub fn Scorer.new(
  league: League,
  derbies: Map<Fixture, Date>,
  calendar: Calendar,
  strays: Strays,
) -> Scorer {
  var teams = league.teams.map(team => TeamSheet { ground: team.ground })
  for fixture, date in derbies {
    day = calendar.dates.find(date) else panic("the calendar has every derby's date")
    teams[fixture.home].derbies.push(Derby { day, opponent: fixture.away, is_home: true })
    teams[fixture.away].derbies.push(Derby { day, opponent: fixture.home, is_home: false })
  }

  room = List.filled_by(league.grounds.size, ground => {
    calendar.dates.map(date => if league.is_closed(ground, date) { 0 } else { 1 })
  })

  everyone: List<TeamId> = List.filled_by(league.teams.size, team => team)
  absentees = calendar.dates.map(date => everyone.filter(team => league.is_unavailable(team, date)))
  Scorer { teams, room, absentees, strays }
}

// Takes account of a change to these seats' games.
pub fn Scorer.update(edit self, timetable: Timetable, seats: [Seat]) {
  for seat in seats {
    team = timetable.teams[seat]
    edit sheet = @teams[team]
    sheet.previous.rewrite(timetable, seat, sheet.derbies, @absentees, @strays)
    @exchange_diaries(team)
  }
}

// Takes back the latest `update`, which has to have been for the same seats.
pub fn Scorer.undo(edit self, timetable: Timetable, seats: [Seat]) {
  for seat in seats { @exchange_diaries(timetable.teams[seat]) }
}

fn Scorer.exchange_diaries(edit self, team: TeamId) {
  edit sheet = @teams[team]
  edit room = @room[sheet.ground]
  for outing in sheet.diary.outings {
    if not outing.is_home or outing.has_to_move { continue }
    if room[outing.day] < 0 { @total.clashes -= 1 }
    room[outing.day] += 1
  }

  swap(edit sheet.diary, edit sheet.previous)
  for outing in sheet.diary.outings {
    if not outing.is_home or outing.has_to_move { continue }
    room[outing.day] -= 1
    if room[outing.day] < 0 { @total.clashes += 1 }
  }

  @total.clashes += sheet.diary.score.clashes - sheet.previous.score.clashes
  @total.strain += sheet.diary.score.strain - sheet.previous.score.strain
}

fn Diary.rewrite(
  edit self,
  timetable: Timetable,
  seat: Seat,
  derbies: [Derby],
  absentees: [List<TeamId>],
  strays: Strays,
) {
  @outings.clear()
  @score = Score { strain: return_strain(timetable, seat) }
  (team, games) = (timetable.teams[seat], timetable.draw.games[seat])
  for round, day in timetable.days {
    is_home = games[round].is_home
    opponent = timetable.teams.get(games[round].opponent)
    match engagement(team, opponent, is_home, day, derbies, absentees) {
      :derby(derby) => @score.strain += derby_strain(timetable, day, derby, strays)
      :displaced_by_derby => @score.clashes += 1
      :bye => {}
      :playable => @outings.push(Outing { day, is_home })
      :unplayable => @add_match_to_move(day, is_home, strays)
    }
  }

  @add_derbies(derbies)
  @score.strain += spells_strain(@outings)
}

// What a round has for one team.
type Engagement =
  | derby(Derby)        // It's played on its own day, whatever the round's is.
  | displaced_by_derby  // The team has a derby on this round's day, in place of its match or bye.
  | bye
  | playable
  | unplayable  // One of the teams is unavailable.

fn engagement(
  team: TeamId,
  opponent: TeamId?,
  is_home: Bool,
  day: Day,
  derbies: [Derby],
  absentees: [List<TeamId>],
) -> Engagement {
  if derbies.first_where(d => d.opponent == opponent and d.is_home == is_home) is some(derby) {
    return :derby(derby)
  }

  if derbies.any(derby => derby.day == day) { return :displaced_by_derby }
  if opponent is none { return :bye }
  if absentees[day].any(id => id == team or id == opponent) { :unplayable } else { :playable }
}

fn Diary.add_match_to_move(edit self, day: Day, is_home: Bool, strays: Strays) {
  // Only the home team counts it, since it's one match to move.
  if is_home { @score.clashes += 1 }

  // It can only stay near its round if that makes no long spell, so it counts towards them.
  if strays is :stay_near { @outings.push(Outing { day, is_home, has_to_move: true }) }
}

// The outings stay in order of day.
fn Diary.add_derbies(edit self, derbies: [Derby]) {
  for derby in derbies {
    at = @outings.partition_point(outing => outing.day < derby.day)
    @outings.insert(at, Outing { day: derby.day, is_home: derby.is_home })
  }
}

fn spells_strain(outings: [Outing]) -> Int {
  var strain = 0, position = 0
  for at, outing in outings {
    position = if at > 0 and outings[at - 1].is_home == outing.is_home { position + 1 } else { 1 }
    strain += strain_in_spell(position)
  }

  strain
}

// `own` is the day of the derby's round.
fn derby_strain(timetable: Timetable, own: Day, derby: Derby, strays: Strays) -> Int {
  if own == derby.day { return 0 }
  match strays {
    :stay_near => stray_derby_strain + far_derby_strain(timetable, own, derby)
    :go_anywhere => stray_derby_strain
  }
}

// A derby that's far from its round leaves its teams with a long wait where that round is. After
// the first step this rises slowly, since the search may have to go by far rounds to reach the
// nearest.
fn far_derby_strain(timetable: Timetable, own: Day, derby: Derby) -> Int {
  nearer = timetable.days.count(day => (day - derby.day).abs() < (own - derby.day).abs())
  if nearer == 0 { 0 } else { 2 + nearer }
}

// A return match should be in the other half of the season, and a quarter of the rounds away.
fn return_strain(timetable: Timetable, seat: Seat) -> Int {
  games = timetable.draw.games[seat]
  half = games.size / 2
  var first_met = List<Int?>(), strain = 0
  first_met.grow_to(timetable.draw.games.size, none)
  for round, game in games {
    if first_met[game.opponent] is some(earlier) {
      if (earlier < half) == (round < half) { strain += same_half_strain }
      strain += quick_return_strain * max(half.ceil_div(2) - (round - earlier), 0)
    }

    first_met[game.opponent] = round
  }

  strain
}
