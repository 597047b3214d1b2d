// One division's rounds: who meets whom in each, and at whose home. It knows nothing of dates.
//
// Teams sit in seats that are numbered from 0. An odd division has one more seat, which is empty,
// and the team that meets that seat has a bye.
part proofs/draw

pub type Seat = Size
pub type Round = Size  // These count from 0.

// What one seat does in one round.
pub data Game { opponent: Seat, is_home: Bool }

pub type Draw {
  pub readonly team_count: Size,
  pub readonly games: List<List<Game>>,  // By seat, and then by round.
}
  claim @team_count >= 2 and @games.size == @team_count + @team_count % 2
  claim is_round_robin(@games)

// A seat has as many rounds as there are games that it could have, and no game twice. So it meets
// each other seat once at each home.
pub spec fn is_round_robin(games: [List<Game>]) -> Bool {
  has_all_rounds(games) and opponents_agree(games) and every row in games { has_no_repeat(row) }
}

pub spec fn has_all_rounds(games: [List<Game>]) -> Bool {
  every row in games { row.size == 2 * (games.size - 1) }
}

pub spec fn opponents_agree(games: [List<Game>]) -> Bool {
  every seat, row in games {
    every round in 0..row.size { opponent_agrees(games, seat, round) }
  }
}

// The seat's opponent is another seat, which has the same match in that round from the other side.
pub spec fn opponent_agrees(games: [List<Game>], seat: Int, round: Int) -> Bool {
  games.get(seat) is some(row)
    and row.get(round) is some(game)
    and game.opponent != seat
    and games.get(game.opponent) is some(their_row)
    and their_row.get(round) is some(theirs)
    and theirs.opponent == seat
    and theirs.is_home != game.is_home
}

pub spec fn has_no_repeat(row: [Game]) -> Bool { row.all_distinct(game => game) }

// The circle method, in which home and away alternate as well as they can.
pub fn Draw.new(team_count: Size) -> Draw {
  require team_count >= 2
  claim result.team_count == team_count

  seat_count = team_count.round_up(2)
  games = List.filled_by(seat_count, seat => circle_row(seat_count, seat))
  proof circle_is_round_robin(games)
  Draw { team_count, games }
}

fn circle_row(seat_count: Int, seat: Seat) -> List<Game> {
  claim if seat < seat_count { is_circle_row(result, seat_count, seat) }

  first_half = List.filled_by(seat_count - 1, round => circle_game(seat_count, seat, round))
  returns = first_half.map(game => Game { ..game, is_home: not game.is_home })

  // The opening round's returns come last. In their own order, they would give some teams three
  // in a row at home or away around the middle of the season.
  first_half + returns[1..] + returns[..1]
}

// The last seat is the hub, and the others turn around it by one place each round.
fn circle_game(seat_count: Int, seat: Seat, round: Round) -> Game {
  claim if seat < seat_count and round < seat_count - 1 {
    is_circle_game(result, seat_count, seat, round)
  }

  hub = seat_count - 1
  if seat == hub { return Game { opponent: round, is_home: round % 2 == 0 } }
  if seat == round { return Game { opponent: hub, is_home: round % 2 == 1 } }
  Game {
    opponent: (2 * round - seat).floor_mod(hub),
    is_home: (seat - round).floor_mod(hub) % 2 == 1,
  }
}

pub fn Draw.round_count(self) -> Size { @games[0].size }

pub fn Draw.is_bye(self, game: Game) -> Bool { game.opponent == @team_count }

pub proof fn has_every_game(draw: Draw, seat: Seat) {
  require seat < draw.games.size
  claim every game: Game {
    if game.opponent < draw.games.size and game.opponent != seat { draw.games[seat].has(game) }
  }

  row_has_every_game(draw.games, seat)
}

// In an odd division, a team meets the empty seat once at each home.
pub proof fn has_equal_byes(draw: Draw, seat: Seat) {
  require seat < draw.team_count
  claim draw.games[seat].count(game => game.opponent == draw.team_count)
    == 2 * (draw.team_count % 2)

  spec row = draw.games[seat]
  has_every_game(draw, seat)
  count_meetings(row, draw.team_count)
}

// Each change below leaves a full round robin, and is undone by making it again.

// The two teams take each other's places in every round.
pub fn Draw.swap_teams(edit self, a: Seat, b: Seat) {
  claim @team_count == old @team_count

  @games.swap(a, b)
  for edit row in @games { relabel(edit row, a, b) }
  proof swapping_teams_keeps_round_robin(old @games, @games, a, b)
}

fn relabel(edit row: [Game], a: Seat, b: Seat) {
  claim is_relabeled(old row, row, a, b)

  for edit game in row {
    if game.opponent == a { game.opponent = b } else if game.opponent == b { game.opponent = a }
  }
}

// The two teams' matches are played in the other order.
pub fn Draw.swap_venues(edit self, a: Seat, b: Seat) {
  claim @team_count == old @team_count

  reverse_venues(edit @games[a], b)
  reverse_venues(edit @games[b], a)
}

fn reverse_venues(edit row: [Game], opponent: Seat) {
  claim has_venues_reversed(old row, row, opponent)

  for edit game in row {
    if game.opponent == opponent { game.is_home = not game.is_home }
  }
}

// Two whole rounds change places.
pub fn Draw.swap_rounds(edit self, first: Round, second: Round) {
  claim @team_count == old @team_count

  for edit row in @games { row.swap(first, second) }
}

// One team's games in two rounds change places. So its opponents' games have to as well, and
// theirs, until the chain comes back to that team. Returns the teams in the chain.
pub fn Draw.swap_games(edit self, start: Seat, first: Round, second: Round) -> List<Seat> {
  claim @team_count == old @team_count

  chain = chain_from(@games, start, first, second)
  for at, linked in chain {
    invariant has_games_swapped(old @games, @games, chain[..at], first, second)

    @games[linked].swap(first, second)
  }

  proof swapping_games_keeps_round_robin(old @games, @games, chain, first, second)
  chain.filter(linked => linked < @team_count)
}

// No seat is here twice, or the two swaps of its games would cancel out.
fn chain_from(games: [List<Game>], start: Seat, first: Round, second: Round) -> List<Seat> {
  proved require opponents_agree(games)
  claim result.all_distinct(seat => seat)
  claim is_closed(games, result, first) and is_closed(games, result, second)

  var chain = List<Seat>(), seat = start
  loop {
    invariant chain.all_distinct(linked => linked) and not chain.has(seat)
    invariant is_closed(games, chain, first)

    // In the second round, only the chain's two ends can meet a seat outside it.
    invariant if chain.is_empty() {
      seat == start
    } else {
      chain.has(start)
        and chain.has(opponent_in(games, seat, second))
        and opponent_in(games, seat, second) != start
    }

    invariant every linked in chain {
      linked == start
        or opponent_in(games, linked, second) == seat
        or chain.has(opponent_in(games, linked, second))
    }

    opponent = games[seat][first].opponent
    prove opponent_agrees(games, seat, first)
    chain.extend([seat, opponent])
    seat = games[opponent][second].opponent
    if seat == start { return chain }
  }
}
