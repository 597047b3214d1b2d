import ./helpers { small_league, versus, week }

test "a team or a ground can't be booked twice on one day" {
  league = small_league()
  first = versus(league, "Ash", "Birch")
  var season = Season(league)
  season.book(first, week(0))

  for (home, away) in [("Ash", "Deal"), ("Deal", "Ash"), ("Birch", "Deal"), ("Deal", "Birch")] {
    expect season.obstacle(versus(league, home, away), week(0)) == :team_busy(first)
  }

  expect season.book(versus(league, "Ash II", "Elm"), week(0)) fails :ground_taken(_)
  season.book(versus(league, "Elm", "Ash II"), week(0))
  season.book(versus(league, "Ash II", "Elm"), week(1))
}

test "blocked dates, closed grounds and matches across divisions are refused" {
  league = small_league("blocked: {week(1)}", "closed: Mill Lane on {week(2)}")
  var season = Season(league)
  expect season.book(versus(league, "Ash", "Birch"), week(1)) fails :blocked_date
  expect season.book(versus(league, "Ash", "Birch"), week(2)) fails :ground_closed
  expect season.book(versus(league, "Ash", "Elm"), week(0)) fails :not_a_fixture
  season.book(versus(league, "Birch", "Ash"), week(2))
}

test "a match is missing until it's booked" {
  league = small_league()
  var season = Season(league)
  expect season.missing().size == 14
  season.book(versus(league, "Ash", "Birch"), week(0))
  expect not season.missing().has(versus(league, "Ash", "Birch"))
  expect season.missing().has(versus(league, "Birch", "Ash"))
}

test "an unavailable team ranks after a blocked date and a closed ground, and before a match" {
  league = small_league(
    "blocked: {week(0)}",
    """
      closed: Mill Lane on {week(0)}, {week(1)}
      unavailable: Birch on {week(0)} to {week(3)}
      unavailable: Ash on {week(0)} to {week(2)}
      """,
  )
  fixture = versus(league, "Ash", "Birch")
  var season = Season(league)
  season.book(versus(league, "Ash", "Deal"), week(3))
  expect season.obstacle(fixture, week(0)) == :blocked_date
  expect season.obstacle(fixture, week(1)) == :ground_closed
  expect season.obstacle(fixture, week(2)) == :team_unavailable(fixture.home)
  expect season.obstacle(fixture, week(3)) == :team_unavailable(fixture.away)

  // Its ground is still open to the team that shares it.
  season.book(versus(league, "Ash II", "Elm"), week(2))
}

test "every match that's in the way is given, in league order, unless the date is ruled out" {
  league = small_league(below: "closed: The Rec on {week(0)}")
  booked = [("Ash II", "Elm"), ("Deal", "Birch"), ("Cedar", "Ash")].map(
    ((home, away)) => versus(league, home, away)
  )
  var season = Season(league)
  for other in booked { season.book(other, week(0)) }

  fixture = versus(league, "Ash", "Birch")
  expect season.obstacle(fixture, week(0)) == :ground_taken(booked[0])
  expect season.obstacles(fixture, week(0))
    == [:team_busy(booked[2]), :team_busy(booked[1]), :ground_taken(booked[0])]
  expect season.obstacles(fixture.return_match(), week(0)) == [:ground_closed]
  expect season.obstacles(fixture, week(1)).is_empty()
}
