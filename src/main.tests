// These tests run the real main on a simulated machine. Each command has its own in commands/.
import server/scenarios {
  CommandResult, check_all_or_nothing, check_concurrent, move_clock, read_file, run_command,
  start_command,
}
import ./commands/samples {
  header, pair_league, pair_season, preseason, show_season, trio_league, trio_season,
}

// Runs the scene on a machine with a file called league and, if it's given, one called season.
pub fn with_files(league: Str, season: Str? = none, settings: [Str] = [], scene: fn()) {
  var files: List<(Str, [u8])> = [("league", league.bytes)]
  if season is some(text) { files.push(("season", text.bytes)) }
  scenarios.run(main, autostart: false, settings: settings, files: files, scene)
}

pub fn refused(message: Str) -> CommandResult {
  CommandResult { exit_code: 2, stderr: "fixtures: {message}\n" }
}

test "a reader that goes away ends the tool with 141" with scenarios {
  with_files(pair_league, () => {
    process = start_command("make league")
    process.close_output()
    expect process.wait_for_exit(1m) == 141
  })
}

test "without --today, today is the computer's local date" with scenarios {
  // Each is on the 18th where the computer is. UTC is on the 19th, the 17th and the 18th.
  (zone_rule, now) = each(
    ("EST5", "2027-09-18T23:30:00-05:00"),
    ("JST-9", "2027-09-18T00:30:00+09:00"),
    ("UTC", "2027-09-18T12:00:00Z"),
  )
  league = pair_league.replace("2027-09-18, 2027-09-25", "2027-09-17, 2027-09-18")
  offer = """
    Ash v Birch (One) was postponed from Sat 2027-09-11.
      Makeup dates:
        Sat 2027-09-18

    """
  with_files(league, pair_season, settings: ["TZ={zone_rule}"], () => {
    move_clock((time.parse(now) else panic("a test has a bad time")) - Clock.now())
    expect run_command("postpone league season Ash Birch") == CommandResult { stdout: offer }
    expect run_command("show league season").stdout.ends_with(offer)
    expect run_command("rebook league season Ash Birch 2027-09-17")
      == refused("2027-09-17 has passed. If the match was played then, add --today 2027-09-17")
    expect run_command("rebook league season Ash Birch 2027-09-18")
      == CommandResult { stdout: "Ash v Birch is now on Sat 2027-09-18.\n" }
  })
}

test "no command books a team when it's unavailable, even for a derby" with scenarios {
  offer = "  Makeup dates:\n    Sat 2027-09-25\n"
  reason = "Sat 2027-09-04, but Ash is unavailable.\n"
  with_files(pair_league + "unavailable: Ash on 2027-09-04, 2027-09-18", pair_season, () => {
    made = run_command("make league {preseason}")
    expect made.exit_code == 1 and made.stdout.ends_with("It's the derby for {reason}{offer}")
    shown = run_command(show_season)
    expect shown.exit_code == 1 and shown.stdout.ends_with("is down for {reason}{offer}")
    expect run_command("rebook league season Birch Ash 2027-09-18 {preseason}")
      == refused("Birch v Ash can't be on Sat 2027-09-18: Ash is unavailable")
  })
}

// The rows of the season file that it didn't have before. It has to have as many as it had.
pub fn changed_rows(before: Str) -> List<Text> {
  saved = read_file("season") else panic("the season file is missing")
  expect saved.lines().size == before.lines().size
  saved.lines().filter(row => not before.lines().has(row)).map(row => "{row}")
}

test "a match is switched from a closed ground on the day, and its return too" with scenarios {
  switched = """
    Birch v Ash is now on Sat 2027-09-18, at The Rec.
    Ash v Birch is now on Sat 2027-10-09, at Mill Lane.

    """
  saved = trio_season
    .replace("3,2027-09-18,Ash,Birch", "3,2027-09-18,Birch,Ash")
    .replace("6,2027-10-09,Birch,Ash", "6,2027-10-09,Ash,Birch")
  card = """
    Ash (One): 2 home, 2 away, 2 byes, longest spell 2
      Sat 2027-09-04  round 1  bye
      Sat 2027-09-11  round 2  away  Cedar  Hill Top
      Sat 2027-09-18  round 3  away  Birch  The Rec
      Sat 2027-09-25  round 4  bye
      Sat 2027-10-02  round 5  home  Cedar  Mill Lane
      Sat 2027-10-09  round 6  home  Birch  Mill Lane

    """
  with_files(trio_league + "closed: Mill Lane on 2027-09-18", trio_season, () => {
    expect run_command("switch league season Ash Birch --today 2027-09-18")
      == CommandResult { stdout: switched }
    expect read_file("season") == saved
    shown = run_command("show league season --today 2027-09-18")
    expect shown.exit_code == 0 and shown.stdout.contains(card)
    expect run_command("switch league season Cedar Birch --today 2027-09-18")
      == refused("2027-09-04 has passed")
  })
}

test "a switched match waits in the place of a return that was postponed" with scenarios {
  switched = """
    Cedar v Ash is now on Sat 2027-10-02, at Hill Top.
    Ash v Cedar is now waiting for a date.

    """
  offer = """
    Ash v Cedar (One) was postponed from Sat 2027-09-11.
      Makeup dates:
        Sat 2027-10-16

    """
  saved = trio_season
    .replace("2,2027-09-11,Cedar,Ash,", "2,2027-09-11,Ash,Cedar,postponed")
    .replace("5,2027-10-02,Ash,Cedar", "5,2027-10-02,Cedar,Ash")
  files = "league season --today 2027-09-20"
  with_files(trio_league, trio_season.replace("Cedar,Ash,", "Cedar,Ash,postponed"), () => {
    expect run_command("switch {files} ash CEDAR") == CommandResult { stdout: switched }
    expect read_file("season") == saved
    expect run_command("postpone {files} Ash Cedar") == CommandResult { stdout: offer }
    expect run_command("switch {files} Ash Cedar") == refused("Ash v Cedar has no date to keep")
  })
}

test "a derby is switched with a return that never had a date, or has no row" with scenarios {
  (row, round) = each(("2,,Ash,Birch,\n", "2"), ("", ""))
  switched = """
    Ash v Birch is now on Sat 2027-09-04, at Mill Lane.
    Birch v Ash is now waiting for a date.

    """
  complaint = """
    Birch v Ash (One) has no date.
      It's the derby for Sat 2027-09-04, but Ash v Birch is on that day.
      Makeup dates:
        Sat 2027-09-11, Sat 2027-09-18, Sat 2027-09-25

    """
  with_files(pair_league, "{header}\n1,2027-09-04,Birch,Ash,\n{row}", () => {
    expect run_command("switch league season Birch Ash {preseason}")
      == CommandResult { stdout: switched }
    expect read_file("season") == "{header}\n1,2027-09-04,Ash,Birch,\n{round},,Birch,Ash,\n"
    shown = run_command(show_season)
    expect shown.exit_code == 1 and shown.stdout.ends_with(complaint)
    expect run_command("switch league season Birch Ash {preseason}")
      == refused("Birch v Ash has no date to keep")
  })
}

test "a switch is refused if a day has passed, or the teams aren't a match" with scenarios {
  (operands, message) = each(
    ("Ash Birch --today 2027-09-19", "2027-09-18 has passed"),
    ("Birch Ash --today 2027-09-19", "2027-09-18 has passed"),
    ("Ash Birch --today 2027-10-10", "2027-09-18 has passed"),
    ("Birch Ash --today 2027-10-10", "2027-09-18 has passed"),
    ("Ash Fir --today 2027-09-01", "the league has no team called \"Fir\""),
    ("Ash Ash --today 2027-09-01", "Ash v Ash isn't a league match"),
  )
  closure = each("", "closed: Mill Lane on 2027-09-18")
  with_files(trio_league + closure, trio_season, () => {
    expect run_command("switch league season {operands}") == refused(message)
    expect read_file("season") == trio_season
  })
}

test "a switch is refused whole if either match can't be played on its new date" with scenarios {
  first = "Birch v Ash can't be on Sat 2027-09-18"
  second = "Ash v Birch can't be on Sat 2027-10-09"
  tenants = "division: Two\nteam: Deal at The Rec\nteam: Elm at Mill Lane"
  (lines, row, message) = each(
    ("closed: The Rec on 2027-09-18", "", "{first}: The Rec is closed"),
    ("closed: Mill Lane on 2027-09-18 to 2027-10-09", "", "{second}: Mill Lane is closed"),
    ("unavailable: Ash on 2027-09-18, 2027-10-09", "", "{first}: Ash is unavailable"),
    ("unavailable: Birch on 2027-10-09", "", "{second}: Birch is unavailable"),
    (tenants, "1,2027-09-18,Deal,Elm,", "{first}: The Rec is taken by Deal v Elm"),
    (tenants, "1,2027-10-09,Elm,Deal,", "{second}: Mill Lane is taken by Elm v Deal"),
    ("team: Deal at Seaside", "3,2027-09-18,Deal,Ash,", "{first}: Deal v Ash is on that day"),
  )
  with_files(trio_league + lines, trio_season + row, () => {
    expect run_command("switch league season Ash Birch {preseason}") == refused(message)
    expect read_file("season") == trio_season + row
  })
}

test "whatever fails, both matches are switched or neither is" with scenarios {
  with_files(trio_league, trio_season, () => {
    check_all_or_nothing("switch league season Ash Birch {preseason}", reads: [show_season])
  })
}

test "a switch takes turns with another change" with scenarios {
  other = each(
    "switch league season Ash Birch {preseason}",
    "switch league season Ash Cedar {preseason}",
    "postpone league season Birch Ash {preseason}",
  )
  with_files(trio_league, trio_season, () => {
    command = "switch league season Ash Birch {preseason}"
    check_concurrent(command, other, reads: [show_season])
  })
}

test "every command refuses a league with a day that's far outside the season" with scenarios {
  (line, date) = each(
    ("derby: Ash v Birch on 2026-09-18", "2026-09-18"),
    ("closed: Mill Lane on 2027-09-25, 2027-12-16", "2027-12-16"),
  )
  command = each(
    "make league",
    show_season,
    "postpone league season Ash Birch {preseason}",
    "rebook league season Ash Birch 2027-10-16 {preseason}",
    "switch league season Ash Birch {preseason}",
    "washout league season 2027-09-18 {preseason}",
    "catchup league season --save {preseason}",
  )
  reason = "is more than 60 days outside the season, which is 2027-09-04 to 2027-10-16"
  with_files(trio_league + line, trio_season, () => {
    expect run_command(command) == refused("league, line 7: {date} {reason}")
    expect read_file("season") == trio_season
  })
}

test "a day or a period that comes within 60 days of the season is accepted" with scenarios {
  lines = "closed: Mill Lane on 2026-09-18 to 2027-07-06\nunavailable: Birch on 2027-12-15"
  offer = """
    Ash v Birch (One) was postponed from Sat 2027-09-18.
      Makeup dates:
        Sat 2027-10-16

    """
  with_files(trio_league + lines, trio_season, () => {
    expect run_command("postpone league season Ash Birch --today 2027-09-18")
      == CommandResult { stdout: offer }
  })
}
