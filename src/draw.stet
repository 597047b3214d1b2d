// One division's rounds: who meets whom in each, and at whose home. It knows nothing of dates.
//
// Teams sit in seats that are numbered from 0. An odd division has one more seat, which is empty,
// and the team that meets that seat has a bye.

pub type Seat = Size
pub type Round = Size  // These count from 0.

// What one seat does in one round.
pub data Game { opponent: Seat, is_home: Bool }

pub type Draw {
  pub readonly team_count: Size,
  pub readonly games: List<List<Game>>,  // By seat, and then by round.
}

// The circle method, in which home and away alternate as well as they can.
pub fn Draw.new(team_count: Size) -> Draw {
  require team_count >= 2

  seat_count = team_count.round_up(2)
  games = List.filled_by(seat_count, seat => {
    first_half = List.filled_by(seat_count - 1, round => circle_game(seat_count, seat, round))
    returns = first_half.map(game => Game { ..game, is_home: not game.is_home })

    // The opening round's returns come last. In their own order, they would give some teams three
    // in a row at home or away around the middle of the season.
    first_half + returns[1..] + returns[..1]
  })

  Draw { team_count, games }
}

// The last seat is the hub, and the others turn around it by one place each round.
fn circle_game(seat_count: Int, seat: Seat, round: Round) -> Game {
  hub = seat_count - 1
  if seat == hub { return Game { opponent: round, is_home: round % 2 == 0 } }
  if seat == round { return Game { opponent: hub, is_home: round % 2 == 1 } }
  Game {
    opponent: (2 * round - seat).floor_mod(hub),
    is_home: (seat - round).floor_mod(hub) % 2 == 1,
  }
}

pub fn Draw.round_count(self) -> Size { @games[0].size }

pub fn Draw.is_bye(self, game: Game) -> Bool { game.opponent == @team_count }
