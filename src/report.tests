import ./helpers { Sketch, week }
import ./planner

test "each match is printed once, under a date or as unresolved, and on both cards" (
  sketch: Sketch,
) {
  league = sketch.league()
  printed = whole_season(planner.plan(league), week(0))
  (by_date, some(rest)) = printed.cut_text("BY TEAM") else panic("a section is missing")
  (by_team, some(problems)) = rest.cut_text("UNRESOLVED") else panic("a section is missing")
  for fixture in league.fixtures() {
    title = league.title(fixture)
    expect by_date.count(" {title} ") + problems.count("\n{title} ") == 1
  }

  expect by_team.count("  home  ") == league.fixtures().size
  expect by_team.count("  away  ") == league.fixtures().size
  expect by_team.count(", 2 byes, ") == sketch.sizes.sum(size => size * (size % 2))
}

expect longest_spell([]) == 0
expect longest_spell([true, false, false, false, true, true]) == 3
