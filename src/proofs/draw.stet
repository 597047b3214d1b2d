// Why the circle method gives a round robin, and why each change to a draw leaves one.
part of draw

spec fn is_circle_row(row: [Game], seat_count: Int, seat: Int) -> Bool {
  row.size == 2 * (seat_count - 1)
    and every round, game in row { is_circle_game(game, seat_count, seat, round) }
}

// A seat's game in the circle method. Each round of the second half returns one of the first.
spec fn is_circle_game(game: Game, seat_count: Int, seat: Int, round: Int) -> Bool {
  hub = seat_count - 1
  turn = turn_of(hub, round)
  game.opponent == circle_opponent(hub, seat, turn)
    and game.is_home == (is_circle_host(hub, seat, turn) == (round < hub))
}

// The round of the first half that has the same pairs as this one.
spec fn turn_of(hub: Int, round: Int) -> Int {
  if round < hub { round } else if round < 2 * hub - 1 { round - hub + 1 } else { 0 }
}

spec fn circle_opponent(hub: Int, seat: Int, turn: Int) -> Int {
  if seat == hub { turn } else if seat == turn { hub } else { wrapped(2 * turn - seat, hub) }
}

spec fn is_circle_host(hub: Int, seat: Int, turn: Int) -> Bool {
  if seat == hub {
    turn % 2 == 0
  } else if seat == turn {
    turn % 2 == 1
  } else {
    wrapped(seat - turn, hub) % 2 == 1
  }
}

// A place on the circle, for a number that's less than one lap outside it.
spec fn wrapped(place: Int, lap: Int) -> Int {
  if place < 0 { place + lap } else if place >= lap { place - lap } else { place }
}

proof fn circle_is_round_robin(games: [List<Game>]) {
  require games.size >= 2, games.size % 2 == 0
  require every seat, row in games { is_circle_row(row, games.size, seat) }

  claim is_round_robin(games)
}

// Numbers the games that a seat could have, from 0 and with no gaps.
spec fn game_number(game: Game, seat: Int) -> Int {
  2 * (game.opponent - Int(game.opponent > seat)) + Int(game.is_home)
}

proof fn row_has_every_game(games: [List<Game>], seat: Seat) {
  require is_round_robin(games), seat < games.size
  claim every game: Game {
    if game.opponent < games.size and game.opponent != seat { games[seat].has(game) }
  }

  spec row = games[seat]
  pigeonhole_in_range(row, game => game_number(game, seat), 0, row.size)
  prove every game: Game {
    if game.opponent < games.size and game.opponent != seat {
      0 <= game_number(game, seat) < row.size
        and (any other in row { game_number(other, seat) == game_number(game, seat) })
        and row.has(game)
    }
  }
}

proof fn count_meetings(row: [Game], opponent: Seat) {
  require has_no_repeat(row)
  claim row.count(game => game.opponent == opponent)
    == Int(row.has(Game { opponent, is_home: true }))
      + Int(row.has(Game { opponent, is_home: false }))
}

spec fn is_relabeled(before: [Game], after: [Game], a: Seat, b: Seat) -> Bool {
  after.size == before.size and every round, game in after {
    game.opponent == exchanged(before[round].opponent, a, b)
      and game.is_home == before[round].is_home
  }
}

spec fn exchanged(x: Int, a: Int, b: Int) -> Int {
  if x == a { b } else if x == b { a } else { x }
}

proof fn swapping_teams_keeps_round_robin(
  before: [List<Game>],
  after: [List<Game>],
  a: Seat,
  b: Seat,
) {
  require is_round_robin(before), after.size == before.size, a < before.size, b < before.size
  require every seat, row in after { is_relabeled(before[exchanged(seat, a, b)], row, a, b) }
  claim is_round_robin(after)
}

spec fn has_venues_reversed(before: [Game], after: [Game], opponent: Int) -> Bool {
  after.size == before.size and every round, game in after {
    game.opponent == before[round].opponent
      and (game.is_home != before[round].is_home) == (game.opponent == opponent)
  }
}

// It's -1 if there's no such seat or round.
spec fn opponent_in(games: [List<Game>], seat: Int, round: Int) -> Int {
  if games.get(seat) is some(row) and row.get(round) is some(game) { game.opponent } else { -1 }
}

// In that round, these seats only meet each other.
spec fn is_closed(games: [List<Game>], seats: [Seat], round: Round) -> Bool {
  every seat in seats { seats.has(opponent_in(games, seat, round)) }
}

spec fn has_games_swapped(
  before: [List<Game>],
  after: [List<Game>],
  seats: [Seat],
  first: Round,
  second: Round,
) -> Bool {
  after.size == before.size and every seat, row in after {
    row.size == before[seat].size and every round, game in row {
      before[seat].get(if seats.has(seat) { exchanged(round, first, second) } else { round })
        == game
    }
  }
}

proof fn swapping_games_keeps_round_robin(
  before: [List<Game>],
  after: [List<Game>],
  seats: [Seat],
  first: Round,
  second: Round,
) {
  require is_round_robin(before), has_games_swapped(before, after, seats, first, second)
  require is_closed(before, seats, first), is_closed(before, seats, second)
  claim is_round_robin(after)
}
