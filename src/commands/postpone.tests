// Tests of `postpone`, and of the makeup dates that it lists.
import server/scenarios { CommandResult, check_all_or_nothing, read_file, run_command }
import ../main { refused, with_files }
import ./samples {
  header, pair_league, pair_season, preseason, show_season, trio_league, two_teams,
}

test "a match is postponed, and rebooked on a makeup date" with scenarios {
  offer = """
    Ash v Birch (One) was postponed from Sat 2027-09-11.
      Makeup dates:
        Sat 2027-09-18, Sat 2027-09-25

    """
  with_files(pair_league, pair_season, () => {
    expect run_command("postpone league season ash birch {preseason}")
      == CommandResult { stdout: offer }
    expect run_command("postpone league season ash birch {preseason}")
      == CommandResult { stdout: offer }
    expect run_command(show_season).stdout.ends_with(offer)
    expect run_command("rebook league season Ash Birch 2027-09-25 {preseason}")
      == CommandResult { stdout: "Ash v Birch is now on Sat 2027-09-25.\n" }
    expect read_file("season") == "{header}\n1,2027-09-04,Birch,Ash,\n2,2027-09-25,Ash,Birch,\n"
    expect run_command(show_season).exit_code == 0
  })
}

// Mill Lane is closed on 25 September, 2 October is blocked, and the return is on 18 September.
test "dates before the lost one are offered, and the lost one can still be booked" with scenarios {
  league = """
    dates: 2027-09-04 to 2027-10-16 weekly
    spare: 2027-09-29, 2027-10-23
    blocked: 2027-10-02
    {two_teams}
    closed: Mill Lane on 2027-09-25
    """
  season = "{header}\n1,2027-09-18,Birch,Ash,\n2,2027-10-16,Ash,Birch,\n"
  offer = """
    Ash v Birch (One) was postponed from Sat 2027-10-16.
      Makeup dates:
        Sat 2027-09-11, Wed 2027-09-29, Sat 2027-10-09, Sat 2027-10-23

    """
  date = each("2027-09-11", "2027-10-16")
  with_files(league, season, () => {
    expect run_command("postpone league season Ash Birch --today 2027-09-11")
      == CommandResult { stdout: offer }
    expect run_command("show league season --today 2027-09-11").stdout.ends_with(offer)
    expect run_command("rebook league season Ash Birch {date} --today 2027-09-11")
      == CommandResult { stdout: "Ash v Birch is now on Sat {date}.\n" }
    expect run_command("show league season").exit_code == 0
  })
}

test "with only the lost date free, no makeup date is offered" with scenarios {
  offer = """
    Ash v Birch (One) was postponed from Sat 2027-09-11.
      No makeup date is free. Try adding "spare:" dates.

    """
  with_files(pair_league.replace("spare: 2027-09-18, 2027-09-25\n", ""), pair_season, () => {
    expect run_command("postpone league season Ash Birch {preseason}")
      == CommandResult { stdout: offer }
  })
}

test "a season that was edited in a spreadsheet is read, and saved tidily" with scenarios {
  season = """
    {header}
    ,,,,
    1,2027-09-04,Ash,Birch,
    1,2027-09-04,Cedar,,Bye
    2,2027-09-11,Birch,Cedar,Postponed
    2,2027-09-11,Ash,,BYE
    {" , , , , "}
    3,2027-09-18,Cedar,Ash,
    3,2027-09-18,Birch,,Bye
    4,2027-09-25,Birch,Ash,
    4,2027-09-25,Cedar,,bye
    5,2027-10-02,Cedar,Birch,
    5,2027-10-02,Ash,,bye
    6,2027-10-09,Ash,Cedar,
    6,2027-10-09,Birch,,bye
    ,,,,

    """
  offer = """
    Cedar v Ash (One) was postponed from Sat 2027-09-18.
      Makeup dates:
        Sat 2027-09-11, Sat 2027-10-16

    """
  saved = """
    {header}
    1,2027-09-04,Ash,Birch,
    1,2027-09-04,Cedar,,bye
    2,2027-09-11,Birch,Cedar,postponed
    2,2027-09-11,Ash,,bye
    3,2027-09-18,Cedar,Ash,postponed
    3,2027-09-18,Birch,,bye
    4,2027-09-25,Birch,Ash,
    4,2027-09-25,Cedar,,bye
    5,2027-10-02,Cedar,Birch,
    5,2027-10-02,Ash,,bye
    6,2027-10-09,Ash,Cedar,
    6,2027-10-09,Birch,,bye

    """
  with_files(trio_league, season, () => {
    expect run_command("postpone league season Cedar Ash {preseason}")
      == CommandResult { stdout: offer }
    expect read_file("season") == saved
  })
}

test "a postponement that's refused says why, and leaves the file alone" with scenarios {
  (operands, message) = each(
    ("league season Ash Ash {preseason}", "Ash v Ash isn't a league match"),
    ("league season Ash Fir {preseason}", "the league has no team called \"Fir\""),
    ("league other Ash Birch", "other: no such file or folder"),
  )
  with_files(pair_league, pair_season, () => {
    _ = run_command("postpone league season Ash Birch {preseason}")
    before = read_file("season")
    expect run_command("postpone {operands}") == refused(message)
    expect read_file("season") == before
  })
}

test "whatever fails, the season is the old one or the new one" with scenarios {
  with_files(pair_league, pair_season, () => {
    check_all_or_nothing("postpone league season Ash Birch {preseason}", reads: [show_season])
  })
}
