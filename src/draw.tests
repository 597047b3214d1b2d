fn expect_round_robin(draw: Draw) {
  for seat in 0..draw.team_count {
    games = draw.games[seat]
    for opponent in 0..draw.team_count {
      for is_home in [true, false] {
        meetings = games.count(game => game == Game { opponent, is_home })
        expect meetings == if opponent == seat { 0 } else { 1 }
      }
    }

    for round, game in games {
      expect draw.games[game.opponent][round] == Game { opponent: seat, is_home: not game.is_home }
    }

    expect games.count(game => draw.is_bye(game)) == 2 * (draw.team_count % 2)
  }
}

test "everyone meets everyone at each home, and has the same number of byes" {
  expect_round_robin(Draw(each(2..30)))
}

test "nobody has three in a row at home or away" {
  draw = Draw(each(2..30))
  for seat in 0..draw.team_count {
    venues = draw.games[seat].filter(game => not draw.is_bye(game)).map(game => game.is_home)
    for at in 2..venues.size {
      expect venues[at] != venues[at - 1] or venues[at] != venues[at - 2]
    }
  }
}

type Change = teams | venues | rounds | games

fn Draw.make(edit self, change: Change, x: u8, y: u8) {
  (a, b) = (Int(x) % @team_count, Int(y) % @team_count)
  (first, second) = (Int(x) % @round_count(), Int(y) % @round_count())
  match change {
    :teams => @swap_teams(a, b)
    :venues => @swap_venues(a, b)
    :rounds => @swap_rounds(first, second)
    :games => { _ = @swap_games(a, first, second) }
  }
}

test "any changes leave a round robin, and each undoes itself" (
  size: u8,
  changes: List<(Change, u8, u8)>,
) {
  var draw = Draw(2 + size % 9)
  for (change, x, y) in changes {
    before = copy draw
    draw.make(change, x, y)
    expect_round_robin(draw)

    var undone = copy draw
    undone.make(change, x, y)
    expect undone == before
  }
}
