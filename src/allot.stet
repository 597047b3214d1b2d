// Shares out days among matches that compete for teams and grounds.
import time { DayNumber }
import ./conflict { Conflict }
import ./league { Fixture, League }
import ./none_last

// A match, and the days that it could have if it were the only one waiting, earliest first.
pub data Request { fixture: Fixture, days: List<DayNumber> }

// Up to this many requests, the answer is the best that there is.
const max_exact = 8

// Another request, and what keeps the two apart.
data Rival { at: Size, conflict: Conflict }

// Its lists are all in the order of the queue.
type Board { requests: List<Request>, rivals: List<List<Rival>>, given: List<DayNumber?> }

// Returns a day, or none, for each request in the queue.
pub fn allot(queue: [Request], league: League) -> List<DayNumber?> {
  var board = Board(queue, league)
  if queue.size > max_exact {
    board.fill()
    return board.given
  }

  var best = copy board.given
  board.try_every_order(none, edit best)
  best
}

fn Board.new(queue: [Request], league: League) -> Board {
  rivals = List.filled_by(queue.size, at => rivals_of(queue, at, league))
  Board { requests: queue, rivals, given: List.filled(queue.size, none) }
}

fn rivals_of(queue: [Request], own: Size, league: League) -> List<Rival> {
  var rivals = List<Rival>()
  for at, other in queue {
    if at == own { continue }
    apart = conflict.between(league, queue[own].fixture, other.fixture) else continue
    rivals.push(Rival { at, conflict: apart })
  }

  rivals
}

fn Board.is_in_the_way(self, rival: Rival, day: DayNumber) -> Bool {
  @given[rival.at] is some(taken) and rival.conflict.is_too_close(taken, day)
}

// The first of a request's days that fits with the days that the others have been given.
fn Board.earliest(self, at: Size) -> DayNumber? {
  @requests[at].days.first_where(day => not @rivals[at].any(rival => @is_in_the_way(rival, day)))
}

// In the best plan, each match has the earliest day that fits with those played before it, or it
// could be brought forward. So this only has to try each order of play, however many days there
// are. `latest` is the day and the position of the request that was given a day last.
fn Board.try_every_order(edit self, latest: (DayNumber, Size)?, edit best: List<DayNumber?>) {
  if rank(@given) < rank(best) { best = copy @given }
  for at in 0..@given.size {
    if @given[at] is not none { continue }
    day = @earliest(at) else continue
    if latest is some(previous) and (day, at) < previous { continue }
    @given[at] = day
    @try_every_order((day, at), edit best)
    @given[at] = none
  }
}

// Lower is better: the fewest left out, and then the earliest days for the front of the queue.
fn rank(given: [DayNumber?]) -> (Int, List<none_last.SortKey>) {
  (given.count(day => day is none), given.map(day => none_last.number(day)))
}

// Serves the queue in order, and then fits in whatever else it can.
fn Board.fill(edit self) {
  for at in 0..@given.size { @given[at] = @earliest(at) }

  // A move may open the way for a request that has already been tried.
  var has_grown = true
  while has_grown {
    has_grown = false
    for at in 0..@given.size {
      if @given[at] is none and @fit_in(at) { has_grown = true }
    }
  }
}

// Gives the request a day, moving one other if it has to. If it returns false, nothing has changed.
fn Board.fit_in(edit self, at: Size) -> Bool {
  @given[at] = @earliest(at)
  if @given[at] is not none { return true }

  for day in copy @requests[at].days {
    [rival] = @rivals[at].filter(other => @is_in_the_way(other, day)) else continue
    @given[at] = day
    if @earliest(rival.at) is some(other_day) {
      @given[rival.at] = other_day
      return true
    }
  }

  @given[at] = none
  false
}
