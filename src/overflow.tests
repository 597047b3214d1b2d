import ./helpers { numbered_league, versus, week }

test "a match takes the nearest free date" {
  var league = numbered_league([2], weeks: 9)
  for number in 3..=5 { league.closures.add((0, week(number))) }
  fixture = versus(league, "T0", "T1")
  var season = Season(league)
  place_all(edit season, [Wish { fixture, date: week(5) }])
  expect season.date_of(fixture) == week(6)
}

test "another match is moved to make room, unless it's a derby" {
  var league = numbered_league([2], weeks: 2)
  league.closures.add((0, week(1)))
  (fixture, rival) = (versus(league, "T0", "T1"), versus(league, "T1", "T0"))
  is_derby = each(false, true)
  if is_derby { league.derbies[rival] = week(0) }

  var season = Season(league)
  season.book(rival, week(0))
  place_all(edit season, [Wish { fixture, date: week(1) }])
  expect season.date_of(rival) == if is_derby { week(0) } else { week(1) }
  expect season.missing().has(fixture) == is_derby
}

test "a nearer date is passed over if it would make three in a row at home" {
  league = numbered_league([4], weeks: 6)
  var season = Season(league)
  season.book(versus(league, "T0", "T2"), week(0))
  season.book(versus(league, "T0", "T3"), week(1))
  season.book(versus(league, "T2", "T0"), week(3))
  fixture = versus(league, "T0", "T1")
  place_all(edit season, [Wish { fixture, date: week(1) }])
  expect season.date_of(fixture) == week(4)
}
