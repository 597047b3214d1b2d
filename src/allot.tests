import random
import ./league { RestDays, Team }

// One division, whose teams play at these grounds.
fn league_of(grounds: [Size], rest: RestDays) -> League {
  League { teams: grounds.map(ground => Team { name: "", division: 0, ground }), rest }
}

// Each team has a ground of its own, and needs no rest.
const roomy = league_of(List.filled_by(11, team => team), rest: 0)

fn request(home: Size, away: Size, days: [DayNumber]) -> Request {
  Request { fixture: Fixture { home, away }, days }
}

fn days_below(limit: Size) -> List<DayNumber> { List.filled_by(limit, day => day) }

expect allot([], roomy).is_empty()

test "the front of the queue gives way only to fit more matches in" {
  expect allot([request(0, 1, [1, 2]), request(1, 0, [1, 2])], roomy) == [some(1), some(2)]
  expect allot([request(0, 1, [1, 2]), request(1, 0, [1])], roomy) == [some(2), some(1)]
  expect allot([request(0, 1, [1]), request(1, 0, [1])], roomy) == [some(1), none]
  expect allot([request(0, 1, [1]), request(2, 0, [1]), request(3, 1, [1])], roomy)
    == [none, some(1), some(1)]
}

test "teams rest between the matches of a plan, and grounds don't" {
  days = days_below(9)
  queue = [request(0, 1, days), request(2, 1, days), request(3, 4, days)]
  league = league_of([0, 1, 2, 0, 4], rest: 2)  // Teams 0 and 3 share a ground.
  expect allot(queue, league) == [some(0), some(3), some(1)]
}

test "eight get the best plan, even if the other seven all have to move for the last" {
  var queue = List.filled_by(7, at => request(0, at + 1, [at, at + 1]))
  queue.push(request(0, 8, [0]))
  expect allot(queue, roomy) == [1, 2, 3, 4, 5, 6, 7, 0].map(day => some(DayNumber(day)))
}

test "a long queue is gone through again when a move has freed a day" {
  // The third is stuck behind two matches, until the second moves for the fourth.
  var queue: List<Request> = [
    request(0, 1, [1, 3]),
    request(2, 3, [1, 2]),
    request(0, 2, [1]),
    request(3, 4, [1]),
  ]
  queue.append(List.filled_by(5, at => request(5, at + 6, [])))
  expect allot(queue, roomy)[..4] == [some(3), some(2), some(1), some(1)]
}

// Different matches among a few teams and grounds, each with up to `most_days` days.
fn drawn_queue(size: Int, most_days: Int, rest: RestDays, seed: Int) -> (List<Request>, League) {
  var rng = random.new(seed), fixtures = List<Fixture>()
  (team_count, span) = (6 + rng.below(4), 2 + rng.below(24))
  grounds: List<Size> = List.filled_by(team_count, _ => rng.below(team_count))
  for home in 0..team_count {
    for away in 0..team_count {
      if home != away { fixtures.push(Fixture { home, away }) }
    }
  }

  rng.shuffle(edit fixtures)
  queue = fixtures[..size].map(fixture => {
    var days = days_below(span)
    rng.shuffle(edit days)
    days.truncate(rng.below(most_days + 1))
    Request { fixture, days: days.sorted() }
  })

  (queue, league_of(grounds, rest))
}

// Whether these days could be given to the front of the queue. Each match marks off its ground for
// the day, and its teams for the day and their rest.
fn is_playable(queue: [Request], league: League, given: [DayNumber?]) -> Bool {
  var grounds = Set<(Int, Int)>(), teams = Set<(Int, Int)>()
  for at, choice in given {
    day = choice else continue
    Request { fixture, days } = queue[at]
    ground = league.teams[fixture.home].ground
    if not days.has(day) or not grounds.add((ground, day)) { return false }
    for busy in day..=day + league.rest {
      if not teams.add((fixture.home, busy)) or not teams.add((fixture.away, busy)) { return false }
    }
  }

  true
}

// A slow model. It goes through every plan that begins like this, earliest days first, and keeps
// the first of those with the most matches.
fn plain_best(queue: [Request], league: League, start: [DayNumber?]) -> List<DayNumber?> {
  if start.size == queue.size { return start }
  var choices: List<DayNumber?> = queue[start.size].days.map(day => some(day))
  choices.push(none)

  var best: List<DayNumber?>? = none
  for choice in choices {
    longer = start + [choice]
    if not is_playable(queue, league, longer) { continue }
    plan = plain_best(queue, league, longer)
    if best is some(known) and dated_count(known) >= dated_count(plan) { continue }
    best = plan
  }

  best else panic("a match can always be left out")
}

fn dated_count(given: [DayNumber?]) -> Int { given.count(day => day is not none) }

test "up to eight get the plan that trying everything finds" (rest: RestDays, seed: u16) {
  (size, most_days) = each((3, 12), (5, 6), (8, 3))
  (queue, league) = drawn_queue(size, most_days, rest, seed)
  expect allot(queue, league) == plain_best(queue, league, [])
}

test "a longer queue leaves out no match that fits, even by moving one other" (
  rest: RestDays,
  seed: u16,
) {
  (queue, league) = drawn_queue(each(9, 24), most_days: 5, rest: rest, seed: seed)
  given = allot(queue, league)
  expect given.size == queue.size and is_playable(queue, league, given)
  for left_out in 0..queue.size {
    if given[left_out] is not none { continue }
    for day in queue[left_out].days {
      var trial = copy given
      trial[left_out] = day
      expect not is_playable(queue, league, trial)
      for moved in 0..queue.size {
        if given[moved] is none { continue }
        for other_day in queue[moved].days {
          trial[moved] = other_day
          expect not is_playable(queue, league, trial)
        }

        trial[moved] = given[moved]
      }
    }
  }
}
