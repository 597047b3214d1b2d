// Tests of `rebook`.
import server/scenarios { CommandResult, check_concurrent, read_file, run_command }
import ../main { refused, with_files }
import ./samples {
  header, pair_league, pair_season, preseason, sharing_trio_league, show_season, trio_season,
  two_teams,
}

test "rest narrows the makeup dates that are listed, and rebook ignores it" with scenarios {
  league = """
    dates: 2027-09-04, 2027-09-18
    spare: 2027-09-05, 2027-09-14 to 2027-09-22
    rest: 2
    {two_teams}
    unavailable: Birch on 2027-09-04
    unavailable: Ash on 2027-09-22
    """
  season = "{header}\n1,2027-09-04,Ash,Birch,\n2,2027-09-18,Birch,Ash,\n"
  expected = """
    1 of 2 matches have a date.

    BY DATE

    Sat 2027-09-18
      One  round 2  Birch v Ash  The Rec

    BY TEAM

    Ash (One): 0 home, 1 away, longest spell 1
      Sat 2027-09-18  round 2  away  Birch  The Rec
      no date         round 1  home  Birch  Mill Lane

    Birch (One): 1 home, 0 away, longest spell 1
      Sat 2027-09-18  round 2  home  Ash  The Rec
      no date         round 1  away  Ash  Mill Lane

    UNRESOLVED

    Ash v Birch (One) is down for Sat 2027-09-04, but Birch is unavailable.
      Makeup dates:
        Sun 2027-09-05, Tue 2027-09-14, Wed 2027-09-15, Tue 2027-09-21

    """
  with_files(league, season, () => {
    expect run_command(show_season) == CommandResult { exit_code: 1, stdout: expected }
    expect run_command("rebook league season Ash Birch 2027-09-19 {preseason}")
      == CommandResult { stdout: "Ash v Birch is now on Sun 2027-09-19.\n" }
    expect run_command(show_season).exit_code == 0
  })
}

test "a team isn't shown with a bye on the day of its makeup" with scenarios {
  season = "{header}\n1,2027-09-04,Ash,Birch,postponed\n2,2027-09-11,Ash,,bye\n"
  with_files(pair_league + "team: Cedar at Hill Top", season, () => {
    expect run_command(show_season).stdout.contains("Bye: Ash")
    expect run_command("rebook league season Ash Birch 2027-09-11 {preseason}").exit_code == 0
    expect not run_command(show_season).stdout.contains("Bye: Ash")

    // It has the day off again if the makeup is called off too.
    _ = run_command("postpone league season Ash Birch {preseason}")
    expect run_command(show_season).stdout.contains("Bye: Ash")
  })
}

test "a rebooking that's refused says why, and leaves the file alone" with scenarios {
  (command, message) = each(
    (
      "rebook league season Ash Birch 2027-09-04 {preseason}",
      "Ash v Birch can't be on Sat 2027-09-04: Birch v Ash is on that day",
    ),
    (
      "rebook league season Birch Ash 2027-09-18 {preseason}",
      "Birch v Ash is already on Sat 2027-09-04. To move it, postpone it first",
    ),
    (
      "rebook league season Ash Birch 2026-09-18 {preseason}",
      "2026-09-18 has passed. If the match was played then, add --today 2026-09-18",
    ),
  )
  with_files(pair_league, pair_season, () => {
    _ = run_command("postpone league season Ash Birch {preseason}")
    before = read_file("season")
    expect run_command(command) == refused(message)
    expect read_file("season") == before
  })
}

test "a match that has a date can't be moved to a free one" with scenarios {
  with_files(sharing_trio_league, trio_season, () => {
    expect run_command("rebook league season Ash Birch 2027-10-16 {preseason}")
      == refused("Ash v Birch is already on Sat 2027-09-18. To move it, postpone it first")
    expect read_file("season") == trio_season
  })
}

test "two commands at once act as if one ran after the other" with scenarios {
  other = each(
    "rebook league season Birch Ash 2027-09-18 {preseason}",
    "rebook league season Birch Ash 2027-09-25 {preseason}",
    show_season,
  )
  with_files(pair_league, pair_season, () => {
    _ = run_command("postpone league season Ash Birch {preseason}")
    _ = run_command("postpone league season Birch Ash {preseason}")
    command = "rebook league season Ash Birch 2027-09-18 {preseason}"
    check_concurrent(command, other, reads: [show_season])
  })
}
