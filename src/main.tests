// These tests run the real main on a simulated machine.
import server/scenarios { CommandResult, run_command, start_command, write_file }
import ./helpers { small_league_text }

const pair = """
  dates: 2027-09-04, 2027-09-11
  spare: 2027-09-18, 2027-09-25
  division: One
  team: Ash at Mill Lane
  team: Birch at The Rec
  derby: Birch v Ash on 2027-09-04

  """

fn with_tool(scene: fn()) {
  scenarios.run(main, autostart: false, files: [("league", pair)], scene)
}

fn refused(message: Str) -> CommandResult {
  CommandResult { exit_code: 2, stderr: "fixtures: {message}\n" }
}

test "make prints the season by date and by team" with scenarios {
  expected = """
    2 of 2 matches have a date.

    BY DATE

    Sat 2027-09-04
      One  round 1  Birch v Ash  The Rec

    Sat 2027-09-11
      One  round 2  Ash v Birch  Mill Lane

    BY TEAM

    Ash (One): 1 home, 1 away, longest spell 1
      Sat 2027-09-04  round 1  away  Birch  The Rec
      Sat 2027-09-11  round 2  home  Birch  Mill Lane

    Birch (One): 1 home, 1 away, longest spell 1
      Sat 2027-09-04  round 1  home  Ash  The Rec
      Sat 2027-09-11  round 2  away  Ash  Mill Lane

    UNRESOLVED

    Nothing. Every match has a date.

    """
  with_tool(() => {
    expect run_command("make league") == CommandResult { stdout: expected }
  })
}

test "a clash is listed with its cause, and the exit code is 1" with scenarios {
  expected = """
    UNRESOLVED

    Ash v Birch (One) has no date.
      Both teams are free on Sat 2027-09-11, but Mill Lane is closed.

    """
  with_tool(() => {
    write_file("league", pair + "closed: Mill Lane on 2027-09-11")
    made = run_command("make league")
    expect made.exit_code == 1 and made.stdout.ends_with(expected)
  })
}

test "a bad league file is refused" with scenarios {
  with_tool(() => {
    expect run_command("make other") == refused("other: no such file or folder")
    write_file("other", small_league_text(below: "team: Fir"))
    expect run_command("make other") == refused("other, line 12: expected team: NAME at GROUND")
    expect run_command("--help").stdout.contains("usage")
  })
}

test "a reader that goes away ends the tool with 141" with scenarios {
  with_tool(() => {
    process = start_command("make league")
    process.close_output()
    expect process.wait_for_exit(1m) == 141
  })
}
