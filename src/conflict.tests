import ./helpers { small_league, versus }

test "a shared team needs its rest, and a shared ground just another day" {
  league = small_league("rest: 2")
  first = versus(league, "Ash", "Birch")
  (home, away, expected) = each(
    ("Deal", "Birch", some(Conflict { shared: :team, rest: 2 })),
    ("Ash", "Deal", some(Conflict { shared: :team, rest: 2 })),
    ("Ash II", "Elm", some(Conflict { shared: :ground, rest: 0 })),
    ("Elm", "Ash II", none),
  )
  second = versus(league, home, away)
  expect between(league, first, second) == expected and between(league, second, first) == expected
}

test "the rest is counted in clear days, before or after" {
  day = each(6..=14)
  expect Conflict { shared: :team, rest: 2 }.is_too_close(10, day) == (day is 8..=12)
  expect Conflict { shared: :ground, rest: 0 }.is_too_close(10, day) == (day == 10)
}
