// Tests of `catchup`, including the lost and held days that a plan leaves alone.
import server/scenarios {
  CommandResult, check_all_or_nothing, check_concurrent, read_file, run_command,
}
import ../main { changed_rows, refused, with_files }
import ./samples {
  header, preseason, sharing_trio_league, show_season, three_teams, trio_league, trio_season,
  two_divisions, two_teams, wet_league, wet_season,
}

test "a wet day's matches are planned, rebooked, and called off again" with scenarios {
  planned = """
    Cedar v Ash (One): Sat 2027-10-16
    Ash v Birch (One): Sat 2027-10-23
    Deal v Elm (Two): Sat 2027-09-25
    Fen v Gorse (Three): a derby, so rebook it yourself
    Planned 3 of 4. Nothing is saved without --save.

    """
  rebooked = """
    Cedar v Ash (One): Wed 2027-09-22
    Ash v Birch (One): Sat 2027-10-16
    Deal v Elm (Two): Wed 2027-09-22
    Fen v Gorse (Three): a derby, so rebook it yourself
    Rebooked 3 of 4.

    """
  with_files(wet_league, wet_season, () => {
    _ = run_command("washout league season 2027-09-18 --today 2027-09-17")
    before = read_file("season")
    expect run_command("catchup league season --today 2027-09-18")
      == CommandResult { exit_code: 1, stdout: planned }
    expect read_file("season") == before

    expect run_command("catchup league season --from 2027-09-22 --save --today 2027-09-18")
      == CommandResult { exit_code: 1, stdout: rebooked }
    expect changed_rows(wet_season) == [
      "1,2027-09-18,Fen,Gorse,postponed",
      "2,2027-09-22,Cedar,Ash,",
      "1,2027-09-22,Deal,Elm,",
      "3,2027-10-16,Ash,Birch,",
    ]

    expect run_command("washout league season 2027-09-22 --ground 'mill lane' --today 2027-09-23")
      == CommandResult { stdout: "Deal v Elm (Two) was postponed from Wed 2027-09-22.\n" }
    expect run_command("washout league season 2027-09-18 --today 2027-09-23")
      == refused("there's no match to call off")
  })
}

test "a plan works around rest, closures and unavailable teams" with scenarios {
  league = """
    dates: 2027-09-04, 2027-09-11
    spare: 2027-09-18, 2027-09-19, 2027-09-21, 2027-09-22
    rest: 2
    {two_teams}
    division: Two
    team: Deal at Mill Lane
    team: Elm at The Green
    unavailable: Elm on 2027-09-19 to 2027-09-30
    closed: The Green on 2027-09-18
    """
  season = """
    {header}
    1,2027-09-04,Ash,Birch,postponed
    2,2027-09-11,Birch,Ash,postponed
    2,2027-09-11,Deal,Elm,postponed
    1,,Elm,Deal,
    """
  plan = """
    Ash v Birch (One): Sun 2027-09-19
    Birch v Ash (One): Wed 2027-09-22
    Deal v Elm (Two): Sat 2027-09-18
    Elm v Deal (Two): no date is free

    """
  (option, count) =
    each(("", "Planned 3 of 4. Nothing is saved without --save."), ("--save", "Rebooked 3 of 4."))
  with_files(league, season, () => {
    expect run_command("catchup league season --today 2027-09-11 {option}")
      == CommandResult { exit_code: 1, stdout: "{plan}{count}\n" }
  })
}

test "a plan begins a week from today, or on any day that hasn't passed" with scenarios {
  (options, date) = each(
    ("--today 2027-09-15", "Wed 2027-09-22"),
    ("--today 2027-09-16", "Sat 2027-10-16"),
    ("--today 2027-09-22 --from 2027-09-22", "Wed 2027-09-22"),
    ("--today 2027-09-01 --from 2027-10-17", "Sat 2027-10-23"),
  )
  expected = "Cedar v Ash (One): {date}\nPlanned 1 of 1. Nothing is saved without --save.\n"
  with_files(wet_league, wet_season, () => {
    expect run_command("catchup league season {options}") == CommandResult { stdout: expected }
  })
}

test "a clashing match isn't waiting, so there may be nothing to plan" with scenarios {
  with_files(wet_league, wet_season, () => {
    expect run_command("catchup league season --save {preseason}").exit_code == 0
    expect run_command("catchup league season {preseason}")
      == CommandResult { stdout: "Planned 0 of 0. Nothing is saved without --save.\n" }
    expect run_command("catchup league season --save {preseason}")
      == CommandResult { stdout: "Rebooked 0 of 0.\n" }
    expect changed_rows(wet_season) == ["2,2027-09-22,Cedar,Ash,"]
    expect run_command(show_season).stdout.contains("Deal v Elm (Two) is down for Sat 2027-09-18")
  })
}

test "a plan doesn't use a day that was washed out, though it's still a makeup date"
    with scenarios {
  plan = """
    Ash v Birch (One): Sat 2027-10-16
    Cedar v Birch (One): no date is free
    Planned 1 of 2. Nothing is saved without --save.

    """
  files = "league season --today 2027-09-18"
  with_files(trio_league, trio_season, () => {
    _ = run_command("washout {files} 2027-09-18")
    _ = run_command("washout {files} 2027-09-25")
    expect run_command("catchup {files}") == CommandResult { exit_code: 1, stdout: plan }
    expect run_command("postpone {files} Ash Birch").stdout.contains("Sat 2027-09-25")
    expect run_command("rebook {files} Ash Birch 2027-09-25").exit_code == 0
  })
}

// Nothing is left on 11 September. On the 25th Mill Lane lost its match, but Gorse v Holt is on.
test "if a match is still down for a lost day, a plan only avoids the ground that lost it"
    with scenarios {
  league = """
    dates: 2027-09-04 to 2027-09-25 weekly
    spare: 2027-10-02, 2027-10-09
    {two_divisions}
    division: Three
    team: Elm at The Green
    team: Fen at Fen Road
    division: Four
    team: Gorse at The Common
    team: Holt at School Field
    """
  season = """
    {header}
    1,2027-09-04,Birch,Ash,
    1,2027-09-04,Deal,Cedar,
    1,2027-09-04,Fen,Elm,
    1,2027-09-04,Holt,Gorse,
    2,2027-09-11,Ash,Birch,postponed
    2,2027-09-11,Elm,Fen,postponed
    2,2027-09-25,Cedar,Deal,postponed
    2,2027-09-25,Gorse,Holt,
    """
  plan = """
    Ash v Birch (One): Sat 2027-10-02
    Elm v Fen (Three): Sat 2027-09-25
    Cedar v Deal (Two): Sat 2027-10-09
    Planned 3 of 3. Nothing is saved without --save.

    """
  with_files(league, season, () => {
    expect run_command("catchup league season --today 2027-09-18") == CommandResult { stdout: plan }
  })
}

// The derby is on a Saturday, so its teams' rest takes the spare Sunday after it too.
const derby_league = """
  dates: 2027-09-04 to 2027-10-09 weekly
  spare: 2027-10-16, 2027-10-17, 2027-10-23
  rest: 1
  {three_teams}
  derby: Ash v Birch on 2027-10-16
  """

// Ash v Birch is the derby, and Cedar v Ash is waiting too.
const waiting_derby_season = trio_season
  .replace("Cedar,Ash,", "Cedar,Ash,postponed")
  .replace("Ash,Birch,", "Ash,Birch,postponed")

test "a plan works round a waiting derby's day, so that it can be rebooked there" with scenarios {
  plan = """
    Cedar v Ash (One): Sat 2027-10-23
    Ash v Birch (One): a derby, so rebook it yourself
    Rebooked 1 of 2.

    """
  files = "league season --today 2027-09-26"
  with_files(derby_league, waiting_derby_season, () => {
    expect run_command("catchup {files} --save") == CommandResult { exit_code: 1, stdout: plan }
    expect run_command("rebook {files} Ash Birch 2027-10-16")
      == CommandResult { stdout: "Ash v Birch is now on Sat 2027-10-16.\n" }
  })
}

test "a derby holds a day before the plan begins, but not one that has passed" with scenarios {
  (today, date) = each(("2027-10-16", "Sat 2027-10-23"), ("2027-10-17", "Sun 2027-10-17"))
  command = "catchup league season --today {today} --from 2027-10-17 {each("", "--save")}"
  with_files(derby_league, waiting_derby_season, () => {
    expect run_command(command).stdout.starts_with("Cedar v Ash (One): {date}\n")
  })
}

test "a catchup that's refused says why, and leaves the file alone" with scenarios {
  (operands, message) = each(
    ("league season --from 2027-08-31 {preseason}", "2027-08-31 has passed"),
    ("league other", "other: no such file or folder"),
    (
      "league season --today 9999-12-25",
      "the calendar ends within a week of 9999-12-25. Pass --from",
    ),
  )
  option = each("", "--save")
  with_files(wet_league, wet_season, () => {
    expect run_command("catchup {operands} {option}") == refused(message)
    expect read_file("season") == wet_season
  })
}

test "with no match waiting, nothing is planned, and a day that has passed is still refused"
    with scenarios {
  with_files(sharing_trio_league, trio_season, () => {
    expect run_command("catchup league season --from 2027-08-31 --save {preseason}")
      == refused("2027-08-31 has passed")
    expect run_command("catchup league season {preseason}")
      == CommandResult { stdout: "Planned 0 of 0. Nothing is saved without --save.\n" }
    expect read_file("season") == trio_season
  })
}

test "whatever fails, a plan is saved whole or not at all" with scenarios {
  with_files(wet_league, wet_season, () => {
    _ = run_command("washout league season 2027-09-18 {preseason}")
    check_all_or_nothing("catchup league season --save {preseason}", reads: [show_season])
  })
}

test "a plan takes turns with another change" with scenarios {
  other = each(
    "catchup league season --save {preseason}",
    "rebook league season Ash Birch 2027-09-22 {preseason}",
    "washout league season 2027-09-25 {preseason}",
  )
  with_files(wet_league, wet_season, () => {
    _ = run_command("washout league season 2027-09-18 {preseason}")
    command = "catchup league season --save {preseason}"
    check_concurrent(command, other, reads: [show_season])
  })
}
