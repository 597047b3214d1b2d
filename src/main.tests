// These tests run the real main on a simulated machine. Those here are about several commands, and
// each command has its own in commands/.
import server/scenarios { CommandResult, move_clock, read_file, run_command, start_command }
import ./commands/samples {
  pair_league, pair_season, preseason, show_season, trio_league, trio_season,
}

// Runs the scene on a machine with a file called league and, if it's given, one called season.
pub fn with_files(league: Str, season: Str? = none, settings: [Str] = [], scene: fn()) {
  var files: List<(Str, [u8])> = [("league", league.bytes)]
  if season is some(text) { files.push(("season", text.bytes)) }
  scenarios.run(main, autostart: false, settings: settings, files: files, scene)
}

pub fn refused(message: Str) -> CommandResult {
  CommandResult { exit_code: 2, stderr: "fixtures: {message}\n" }
}

// The rows of the season file that it didn't have before. It has to have as many as it had.
pub fn changed_rows(before: Str) -> List<Text> {
  saved = read_file("season") else panic("the season file is missing")
  expect saved.lines().size == before.lines().size
  saved.lines().filter(row => not before.lines().has(row)).map(row => "{row}")
}

test "a reader that goes away ends the tool with 141" with scenarios {
  with_files(pair_league, () => {
    process = start_command("make league")
    process.close_output()
    expect process.wait_for_exit(1m) == 141
  })
}

test "without --today, today is the computer's local date" with scenarios {
  // Each is on the 18th where the computer is. UTC is on the 19th, the 17th and the 18th.
  (zone_rule, now) = each(
    ("EST5", "2027-09-18T23:30:00-05:00"),
    ("JST-9", "2027-09-18T00:30:00+09:00"),
    ("UTC", "2027-09-18T12:00:00Z"),
  )
  league = pair_league.replace("2027-09-18, 2027-09-25", "2027-09-17, 2027-09-18")
  offer = """
    Ash v Birch (One) was postponed from Sat 2027-09-11.
      Makeup dates:
        Sat 2027-09-18

    """
  with_files(league, pair_season, settings: ["TZ={zone_rule}"], () => {
    move_clock((time.parse(now) else panic("a test has a bad time")) - Clock.now())
    expect run_command("postpone league season Ash Birch") == CommandResult { stdout: offer }
    expect run_command("show league season").stdout.ends_with(offer)
    expect run_command("rebook league season Ash Birch 2027-09-17")
      == refused("2027-09-17 has passed. If the match was played then, add --today 2027-09-17")
    expect run_command("rebook league season Ash Birch 2027-09-18")
      == CommandResult { stdout: "Ash v Birch is now on Sat 2027-09-18.\n" }
  })
}

test "no command books a team when it's unavailable, even for a derby" with scenarios {
  offer = "  Makeup dates:\n    Sat 2027-09-25\n"
  reason = "Sat 2027-09-04, but Ash is unavailable.\n"
  with_files(pair_league + "unavailable: Ash on 2027-09-04, 2027-09-18", pair_season, () => {
    made = run_command("make league {preseason}")
    expect made.exit_code == 1 and made.stdout.ends_with("It's the derby for {reason}{offer}")
    shown = run_command(show_season)
    expect shown.exit_code == 1 and shown.stdout.ends_with("is down for {reason}{offer}")
    expect run_command("rebook league season Birch Ash 2027-09-18 {preseason}")
      == refused("Birch v Ash can't be on Sat 2027-09-18: Ash is unavailable")
  })
}

test "every command refuses a league with a day that's far outside the season" with scenarios {
  (line, date) = each(
    ("derby: Ash v Birch on 2026-09-18", "2026-09-18"),
    ("closed: Mill Lane on 2027-09-25, 2027-12-16", "2027-12-16"),
  )
  command = each(
    "make league",
    show_season,
    "postpone league season Ash Birch {preseason}",
    "rebook league season Ash Birch 2027-10-16 {preseason}",
    "switch league season Ash Birch {preseason}",
    "washout league season 2027-09-18 {preseason}",
    "catchup league season --save {preseason}",
  )
  reason = "is more than 60 days outside the season, which is 2027-09-04 to 2027-10-16"
  with_files(trio_league + line, trio_season, () => {
    expect run_command(command) == refused("league, line 7: {date} {reason}")
    expect read_file("season") == trio_season
  })
}

test "a day or a period that comes within 60 days of the season is accepted" with scenarios {
  lines = "closed: Mill Lane on 2026-09-18 to 2027-07-06\nunavailable: Birch on 2027-12-15"
  offer = """
    Ash v Birch (One) was postponed from Sat 2027-09-18.
      Makeup dates:
        Sat 2027-10-16

    """
  with_files(trio_league + lines, trio_season, () => {
    expect run_command("postpone league season Ash Birch --today 2027-09-18")
      == CommandResult { stdout: offer }
  })
}
