import ./helpers { Sketch, Small, day, edited_season, small_league, versus, week }
import ./planner
import ./season { Bye }

test "each match is printed once, under a date or as unresolved, and on both cards" (
  sketch: Sketch,
) {
  league = sketch.league()
  printed = whole_season(planner.plan(league), week(0))
  (by_date, some(rest)) = printed.cut_text("BY TEAM") else panic("a section is missing")
  (by_team, some(problems)) = rest.cut_text("UNRESOLVED") else panic("a section is missing")
  for fixture in league.fixtures() {
    title = league.title(fixture)
    expect by_date.count(" {title} ") + problems.count("\n{title} ") == 1
  }

  expect by_team.count("  home  ") == league.fixtures().size
  expect by_team.count("  away  ") == league.fixtures().size
  expect by_team.count(", 2 byes, ") == sketch.sizes.sum(size => size * (size % 2))
}

test "a new season is printed as it is" (sketch: Sketch) {
  expect_true_report(planner.plan(sketch.league()), week(0))
}

test "an edited season is printed as it is" (sketch: Sketch, seed: u16, today: Small) {
  expect_true_report(edited_season(sketch.league(), seed), week(today))
}

test "nobody is told to take a day off when they have a match" (sketch: Sketch, seed: u16) {
  season = edited_season(sketch.league(), seed)
  printed = paragraphs_in(whole_season(season, week(0)))
  for (date, fixture) in booked_matches(season) {
    for team in [fixture.home, fixture.away] {
      listings = printed.first_where(lines => lines[0] == dated(date)) else panic("no such day")
      expect not listings.any(line => line.ends_with("Bye: T{team}"))
      card = printed.first_where(lines => lines[0].starts_with("T{team} (")) else panic("no card")
      expect not card.any(line => line.starts_with(dated(date)) and line.ends_with("bye"))
    }
  }
}

// What's expected is worked out from the season's fields, by none of the report's own helpers.
fn expect_true_report(season: Season, today: Date) {
  (top, some(body)) =
    whole_season(season, today).cut_text("BY DATE\n") else panic("a section is missing")
  (by_date, some(rest)) = body.cut_text("BY TEAM\n") else panic("a section is missing")
  (by_team, some(problems)) = rest.cut_text("UNRESOLVED\n") else panic("a section is missing")

  booked = season.statuses.count((_, status) => status is :booked(_))
  expect top.starts_with("{booked} of {season.league.fixtures().size} matches have a date.\n")
  expect_days(season, paragraphs_in(by_date))
  cards = paragraphs_in(by_team)
  expect cards.size == season.league.teams.size
  for team, card in cards { expect_card(season, team, card) }
  expect_problems(season, today, paragraphs_in(problems))
}

// The lines of each paragraph, with one space between words.
fn paragraphs_in(section: Str) -> List<List<Text>> {
  section.trim()
    .split_text("\n\n")
    .filter(paragraph => not paragraph.is_empty())
    .map(paragraph => { paragraph.lines().map(line => line.words().list().join(" ")) })
}

fn dated(date: Date) -> Text {
  weekdays = ["Sat", "Sun", "Mon", "Tue", "Wed", "Thu", "Fri"]
  "{weekdays[time.days_between(week(0), date) % 7]} {date}"
}

// The words for a match's round, with a space after them.
fn round_of(season: Season, fixture: Fixture) -> Text {
  round = season.rounds.by_fixture.get(fixture) else return ""
  "round {round + 1} "
}

// In order of date.
fn booked_matches(season: Season) -> List<(Date, Fixture)> {
  var found = List<(Date, Fixture)>()
  for fixture, status in season.statuses {
    if status is :booked(date) { found.push((date, fixture)) }
  }

  found.sorted_by(each => each.0)
}

fn free_day(season: Season, bye: Bye) -> Date? {
  date = try bye.date
  for fixture, status in season.statuses {
    if fixture.home != bye.team and fixture.away != bye.team { continue }
    if status == :booked(date) or status == :clashing(date) { return none }
  }

  date
}

fn expect_days(season: Season, printed: [List<Text>]) {
  league = season.league
  var expected = Map<Date, List<Text>>()
  for (date, fixture) in booked_matches(season) {
    (home, away) = (league.teams[fixture.home], league.teams[fixture.away])
    where_it_is = "{home.name} v {away.name} {league.grounds[home.ground]}"
    expected.get_or_insert(date, [])
      .push("D{home.division} {round_of(season, fixture)}{where_it_is}")
  }

  for bye in season.rounds.byes {
    date = free_day(season, bye) else continue
    team = league.teams[bye.team]
    expected.get_or_insert(date, []).push("D{team.division} round {bye.round + 1} Bye: {team.name}")
  }

  dates = expected.keys().sorted()
  expect printed.map(lines => lines[0]) == dates.map(dated)
  for at, date in dates {
    expect printed[at][1..].sorted() == expected[date].sorted()
    expect printed[at][1..].map(line => line[1]).is_sorted()  // The divisions are in order.
  }
}

fn expect_card(season: Season, id: TeamId, printed: [Text]) {
  league = season.league
  var expected = List<Text>()
  for fixture in league.fixtures() {
    (home, away) = (league.teams[fixture.home], league.teams[fixture.away])
    when = if season.statuses.get(fixture) is some(:booked(date)) { dated(date) } else { "no date" }
    start = "{when} {round_of(season, fixture)}"
    if fixture.home == id {
      expected.push("{start}home {away.name} {league.grounds[home.ground]}")
    }

    if fixture.away == id {
      expected.push("{start}away {home.name} {league.grounds[home.ground]}")
    }
  }

  byes = season.rounds.byes.filter(bye => bye.team == id)
  for bye in byes {
    expected.push("{free_day(season, bye).map(dated) else "no date"} round {bye.round + 1} bye")
  }

  expect printed[1..].sorted() == expected.sorted()

  // The second word is a date, or "date" from "no date", which sorts after them all.
  expect printed[1..].filter_map(line => line.words().get(1)).is_sorted()

  venues = booked_matches(season)
    .filter(each => each.1.home == id or each.1.away == id)
    .map(each => if each.1.home == id { "H" } else { "A" })
    .join("")
  var spell = 0
  while venues.contains("H".repeat(spell + 1)) or venues.contains("A".repeat(spell + 1)) {
    spell += 1
  }

  bye_count: Text = match byes.size {
    0 => ""
    1 => "1 bye, "
    else => "{byes.size} byes, "
  }

  counts = "{venues.count("H")} home, {venues.count("A")} away, {bye_count}"
  expect printed[0] == "T{id} (D{league.teams[id].division}): {counts}longest spell {spell}"
}

fn expect_problems(season: Season, today: Date, printed: [List<Text>]) {
  league = season.league
  var expected_count = 0
  for fixture in league.fixtures() {
    complaint = expected_complaint(season, fixture) else continue
    expected_count += 1
    opening =
      "T{fixture.home} v T{fixture.away} (D{league.teams[fixture.home].division}) {complaint}"
    lines = printed.first_where(paragraph => paragraph[0].starts_with(opening))
      else panic("this isn't listed: {opening}")
    offered = if lines.find("Makeup dates:") is some(at) { lines[at + 1..].join(", ") } else { "" }
    is_booked = season.statuses.get(fixture) is some(:booked(_))
    expect offered
      == if is_booked {
        ""
      } else {
        makeup.dates_for(season, fixture, today).map(dated).join(", ")
      }
  }

  for division in 0..league.divisions.size {
    counts = league.teams_in(division).map(id => season.rounds.byes.count(bye => bye.team == id))
    if Set.of(counts).size == 1 { continue }
    expected_count += 1
    expect printed.has(["The teams in D{division} don't all have the same number of byes."])
  }

  if expected_count == 0 {
    expect printed == [["Nothing. Every match has a date."]]
  } else {
    expect printed.size == expected_count
  }
}

fn expected_complaint(season: Season, fixture: Fixture) -> Text? {
  match season.statuses.get(fixture) {
    none => "has no date."
    some(:postponed(date)) => "was postponed from {dated(date)}."
    some(:clashing(date)) => "is down for {dated(date)}, but "
    some(:booked(date)) => {
      derby_day = try season.league.derbies.get(fixture)
      if derby_day == date { return none }
      "is on {dated(date)}, but its \"derby:\" line says {derby_day}."
    }
  }
}

test "a match that's postponed from the last date isn't told that no date is free" {
  league = small_league()
  fixture = versus(league, "Ash", "Birch")
  var season = Season(league)
  season.call_off(fixture, week(7))
  expect season.obstacle(fixture, week(6)) is none
  expect not problem(season, fixture, week(0)).contains("No makeup date is free")
  expect problem(season, fixture, week(6)).ends_with("  Makeup dates:\n    {dated(week(6))}\n")
}

test "the dates that are offered are those that can be booked, but for the one that was lost" (
  sketch: Sketch,
  seed: u16,
  today: Small,
) {
  league = sketch.league()
  season = edited_season(league, seed)
  for fixture in season.missing() {
    var bookable = List<Text>()
    for date in league.playing_dates.union(league.spare_dates).keys().sorted() {
      var trial = copy season
      makeup.rebook(edit trial, fixture, date, week(today)) catch _ { continue }
      if season.statuses.get(fixture) != :postponed(date) { bookable.push(dated(date)) }
    }

    lines = paragraphs_in(problem(season, fixture, week(today)))[0]
    if lines.find("Makeup dates:") is some(at) {
      expect not bookable.is_empty() and lines[at + 1..].join(", ") == bookable.join(", ")
      expect not lines.any(line => line.starts_with("No makeup date"))
    } else {
      expect bookable.is_empty()
      expect lines.last() == "No makeup date is free. Try adding \"spare:\" dates."
    }
  }
}

test "a derby that lost its day to another derby says so" {
  league = small_league(below: "derby: Deal v Ash on {week(2)}\nderby: Ash v Birch on {week(2)}")
  var season = Season(league)
  season.book(versus(league, "Birch", "Cedar"), week(2))
  season.book(versus(league, "Deal", "Ash"), week(2))
  expect problem(season, versus(league, "Ash", "Birch"), week(0)).contains("Deal v Ash")
}

test "calling off the matches that are named as in the way frees the date" (
  sketch: Sketch,
  seed: u16,
) {
  league = sketch.league()
  season = edited_season(league, seed)
  for fixture in season.missing() {
    date = match season.statuses.get(fixture) {
      some(:clashing(held)) => held
      none => league.derbies.get(fixture) else continue
      else => continue
    }

    if league.blocked_dates.has(date) or league.is_closed(league.ground_of(fixture), date) {
      continue
    }

    if [fixture.home, fixture.away].first_where(id => league.absences.has((id, date)))
        is some(team) {
      expect problem(season, fixture, week(0)).contains("{date}, but T{team} is unavailable.\n")
      continue
    }

    words = problem(season, fixture, week(0)).replace(",", " ").replace(".", " ")
    var cleared = copy season
    for other, status in season.statuses {
      if words.contains(" {league.title(other)} ") {
        expect status.held_date() == date
        makeup.postpone(edit cleared, other)
      }
    }

    expect cleared.obstacle(fixture, date) is none
  }
}
