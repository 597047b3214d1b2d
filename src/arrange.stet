// Rearranges the timetables to remove clashes and shorten spells, by simulated annealing.
import random { Rng }
import time { Date }
import ./draw { Round, Seat }
import ./league { Fixture, League }
import ./scoring { Score, Scorer, Strays }
import ./timetable { Calendar, Day, Timetable }

// What a search does with the playing days that no round has. There may be none. Otherwise it can
// keep the even spread, which leaves those days to strays, or it can move whole rounds to them.
pub table Tactic | moves_rounds: Bool | strays: Strays {
  no_spare_days  | false              | :go_anywhere
  keep_spread    | false              | :stay_near
  move_rounds    | true               | :go_anywhere
}

type Move =
  | swap_teams(Seat, Seat)
  | swap_venues(Seat, Seat)
  | swap_rounds(Round, Round)
  | swap_games(Seat, Round, Round)
  | trade_day(given_up: Day, taken: Day)

fn Tactic.allows(self, move: Move) -> Bool { @moves_rounds or move is not :trade_day(_, _) }

// Seating keeps the circle method's pattern of home and away, which is hard to get back once it's
// lost. Reshaping then breaks that pattern where it pays. Over a stage, the temperature falls and
// the strain that's worth bearing to remove one clash rises.
table Stage | heat: (F64, F64) | clash_weight: (F64, F64) | sweeps: Int {
  seating   | (3.0, 0.6)       | (8.0, 12.0)              | 120
  reshaping | (0.6, 0.2)       | (8.0, 100.0)             | 100
}

// Attempts run side by side, each with its own random numbers, so the number of cores doesn't
// affect the result.
const attempt_count = 4

// A sweep tries a move for each team in each round, up to this many rounds. Past that, each move
// takes long enough that more of them would keep the secretary waiting for minutes.
const max_moves_per_team = 24

type Search { timetables: List<Timetable>, tactic: Tactic, scorer: Scorer }
type Attempt { best: Search, rng: Rng }

// The result never scores worse than the timetables that were given.
pub fn arrange(
  timetables: [Timetable],
  league: League,
  derbies: Map<Fixture, Date>,
  calendar: Calendar,
  tactic: Tactic,
  seed: Int,
) -> List<Timetable> {
  claim have_same_teams(result, timetables)

  var start = Search {
    timetables,
    tactic,
    scorer: Scorer(league, derbies, calendar, tactic.strays),
  }

  for timetable in timetables { start.scorer.update(timetable, all_seats(timetable)) }

  var attempts =
    List.filled_by(attempt_count, n => Attempt { best: start, rng: random.stream(seed, n) })
  attempts.parallel_each((_, edit attempt) => attempt.run(calendar))
  winner = attempts.min_by(attempt => attempt.best.scorer.total) else panic("there's an attempt")
  var best = copy winner.best
  best.even_out(calendar)
  best.timetables
}

pub spec fn have_same_teams(a: [Timetable], b: [Timetable]) -> Bool {
  a.size == b.size and every division, timetable in a { timetable.has_teams_of(b[division]) }
}

fn Attempt.run(edit self, calendar: Calendar) {
  claim have_same_teams(@best.timetables, old @best.timetables)
  claim @best.scorer.total <= old @best.scorer.total

  for stage in Stage.all {
    var search = copy @best
    search.anneal(stage, calendar, edit @rng)
    if search.scorer.total <= @best.scorer.total { @best = search }
  }
}

fn Search.anneal(edit self, stage: Stage, calendar: Calendar, edit rng: Rng) {
  claim have_same_teams(@timetables, old @timetables)

  for sweep in 0..stage.sweeps {
    progress = F64(sweep) / F64(stage.sweeps)
    heat = glide(stage.heat, progress)
    clash_weight = glide(stage.clash_weight, progress)
    for edit timetable in @timetables {
      for _ in 0..timetable.teams.size * min(timetable.draw.round_count(), max_moves_per_team) {
        move = random_move(timetable, stage, calendar, edit rng) else continue
        if not @tactic.allows(move) { continue }
        before = @scorer.total
        seats = apply(edit timetable, move)
        @scorer.update(timetable, seats)
        loss = weigh(@scorer.total, clash_weight) - weigh(before, clash_weight)
        if loss > 0.0 and not rng.chance((-loss / heat).exp()) {
          _ = apply(edit timetable, move.opposite())
          @scorer.undo(timetable, seats)
        }
      }
    }
  }
}

// Annealing lets rounds drift to any day that costs nothing. This brings each as near to its day in
// an even spread as it can come without making the score worse.
fn Search.even_out(edit self, calendar: Calendar) {
  claim have_same_teams(@timetables, old @timetables)

  // A move may make way for a round that has already been tried, even in another division.
  var has_moved = true
  while has_moved {
    has_moved = false
    for edit timetable in @timetables {
      for round, goal in calendar.spread(timetable.draw.round_count()) {
        if bring_nearer(edit timetable, edit @scorer, round, goal, calendar) { has_moved = true }
      }
    }
  }
}

// If this returns false, nothing has changed.
fn bring_nearer(
  edit timetable: Timetable,
  edit scorer: Scorer,
  round: Round,
  goal: Day,
  calendar: Calendar,
) -> Bool {
  claim timetable.has_teams_of(old timetable)

  (start, score, seats) = (timetable.days[round], scorer.total, all_seats(timetable))
  nearer = calendar.playing_days.filter(day => (day - goal).abs() < (start - goal).abs())
  for day in nearer.sorted_by(day => (day - goal).abs()) {
    if timetable.days.get(round - 1) is some(earlier) and day <= earlier { continue }
    if timetable.days.get(round + 1) is some(later) and day >= later { continue }
    timetable.days[round] = day
    scorer.update(timetable, seats)
    if scorer.total <= score { return true }
    timetable.days[round] = start
    scorer.undo(timetable, seats)
  }

  false
}

// Goes from one value to the other in equal ratios, as progress goes from 0 to 1.
fn glide(ends: (F64, F64), progress: F64) -> F64 { ends.0 * (ends.1 / ends.0).pow(progress) }

fn weigh(score: Score, clash_weight: F64) -> F64 {
  F64(score.clashes) * clash_weight + F64(score.strain)
}

// Returns none if the move that was drawn makes no sense.
fn random_move(timetable: Timetable, stage: Stage, calendar: Calendar, edit rng: Rng) -> Move? {
  (a, b) = two_below(timetable.teams.size, edit rng)
  (first, second) = two_below(timetable.draw.round_count(), edit rng)
  match rng.below(if stage is :seating { 2 } else { 12 }) {
    0 => :swap_teams(a, b)
    1 => {
      taken = try rng.choice(calendar.playing_days)
      if timetable.days.has(taken) { return none }
      :trade_day(try rng.choice(timetable.days), taken)
    }
    2 => :swap_rounds(first, second)
    3..=6 => :swap_games(a, first, second)
    else => :swap_venues(a, b)
  }
}

// Two different numbers.
fn two_below(limit: Size, edit rng: Rng) -> (Size, Size) {
  first = rng.below(limit)
  (first, (first + 1 + rng.below(limit - 1)) % limit)
}

// Returns the seats whose games have changed.
fn apply(edit timetable: Timetable, move: Move) -> List<Seat> {
  claim timetable.has_teams_of(old timetable)

  match move {
    :swap_venues(a, b) => {
      timetable.draw.swap_venues(a, b)
      return [a, b]
    }
    :swap_games(seat, first, second) => return timetable.draw.swap_games(seat, first, second)
    :swap_teams(a, b) => timetable.draw.swap_teams(a, b)
    :swap_rounds(first, second) => timetable.draw.swap_rounds(first, second)
    :trade_day(given_up, taken) => {
      timetable.days.retain(day => day != given_up)
      timetable.days.insert(timetable.days.partition_point(day => day < taken), taken)
    }
  }

  all_seats(timetable)
}

fn Move.opposite(self) -> Move {
  if self is :trade_day(given_up, taken) { :trade_day(taken, given_up) } else { self }
}

fn all_seats(timetable: Timetable) -> List<Seat> {
  List.filled_by(timetable.teams.size, seat => seat)
}
