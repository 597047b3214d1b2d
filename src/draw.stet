// One division's rounds: who meets whom in each, and at whose home. It knows nothing of dates.
//
// Teams sit in seats that are numbered from 0. An odd division has one more seat, which is empty,
// and the team that meets that seat has a bye.

pub type Seat = Size
pub type Round = Size  // These count from 0.

// What one seat does in one round.
pub data Game { opponent: Seat, is_home: Bool }

pub type Draw {
  pub readonly team_count: Size,
  pub readonly games: List<List<Game>>,  // By seat, and then by round.
}

// The circle method, in which home and away alternate as well as they can.
pub fn Draw.new(team_count: Size) -> Draw {
  require team_count >= 2

  seat_count = team_count.round_up(2)
  games = List.filled_by(seat_count, seat => {
    first_half = List.filled_by(seat_count - 1, round => circle_game(seat_count, seat, round))
    returns = first_half.map(game => Game { ..game, is_home: not game.is_home })

    // The opening round's returns come last. In their own order, they would give some teams three
    // in a row at home or away around the middle of the season.
    first_half + returns[1..] + returns[..1]
  })

  Draw { team_count, games }
}

// The last seat is the hub, and the others turn around it by one place each round.
fn circle_game(seat_count: Int, seat: Seat, round: Round) -> Game {
  hub = seat_count - 1
  if seat == hub { return Game { opponent: round, is_home: round % 2 == 0 } }
  if seat == round { return Game { opponent: hub, is_home: round % 2 == 1 } }
  Game {
    opponent: (2 * round - seat).floor_mod(hub),
    is_home: (seat - round).floor_mod(hub) % 2 == 1,
  }
}

pub fn Draw.round_count(self) -> Size { @games[0].size }

pub fn Draw.is_bye(self, game: Game) -> Bool { game.opponent == @team_count }

// Each change below leaves a full round robin, and is undone by making it again.

// The two teams take each other's places in every round.
pub fn Draw.swap_teams(edit self, a: Seat, b: Seat) {
  @games.swap(a, b)
  for edit row in @games {
    for edit game in row {
      if game.opponent == a { game.opponent = b } else if game.opponent == b { game.opponent = a }
    }
  }
}

// The two teams' matches are played in the other order.
pub fn Draw.swap_venues(edit self, a: Seat, b: Seat) {
  for (seat, opponent) in [(a, b), (b, a)] {
    for edit game in @games[seat] {
      if game.opponent == opponent { game.is_home = not game.is_home }
    }
  }
}

// Two whole rounds change places.
pub fn Draw.swap_rounds(edit self, first: Round, second: Round) {
  for edit row in @games { row.swap(first, second) }
}

// One team's games in two rounds change places. So its opponents' games have to as well, and
// theirs, until the chain comes back to that team. Returns the teams in the chain.
pub fn Draw.swap_games(edit self, start: Seat, first: Round, second: Round) -> List<Seat> {
  var chain = List<Seat>(), seat = start
  loop {
    opponent = @games[seat][first].opponent
    chain.extend([seat, opponent])
    seat = @games[opponent][second].opponent
    if seat == start { break }
  }

  for linked in chain { @games[linked].swap(first, second) }
  chain.filter(linked => linked < @team_count)
}
