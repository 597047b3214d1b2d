import ./helpers { small_league, versus, week }

test "a makeup date needs both teams and the ground, and can't have passed" {
  league = small_league("blocked: {week(4)}", "closed: Mill Lane on {week(6)}")
  var season = Season(league)
  season.book(versus(league, "Deal", "Ash"), week(1))
  season.book(versus(league, "Birch", "Cedar"), week(2))
  season.book(versus(league, "Ash II", "Elm"), week(3))

  fixture = versus(league, "Ash", "Birch")
  expect dates_for(season, fixture, today: week(0)) == [week(0), week(5), week(7)]
  expect dates_for(season, fixture, today: week(1)) == [week(5), week(7)]
  expect dates_for(season, fixture, today: week(8)).is_empty()
}
