// Tests of `switch`.
import server/scenarios {
  CommandResult, check_all_or_nothing, check_concurrent, read_file, run_command,
}
import ../main { refused, with_files }
import ./samples {
  header, pair_league, preseason, sharing_trio_league, show_season, trio_league, trio_season,
}

test "a match is switched from a closed ground on the day, and its return too" with scenarios {
  switched = """
    Birch v Ash is now on Sat 2027-09-18, at The Rec.
    Ash v Birch is now on Sat 2027-10-09, at Mill Lane.

    """
  saved = trio_season
    .replace("3,2027-09-18,Ash,Birch", "3,2027-09-18,Birch,Ash")
    .replace("6,2027-10-09,Birch,Ash", "6,2027-10-09,Ash,Birch")
  card = """
    Ash (One): 2 home, 2 away, 2 byes, longest spell 2
      Sat 2027-09-04  round 1  bye
      Sat 2027-09-11  round 2  away  Cedar  Hill Top
      Sat 2027-09-18  round 3  away  Birch  The Rec
      Sat 2027-09-25  round 4  bye
      Sat 2027-10-02  round 5  home  Cedar  Mill Lane
      Sat 2027-10-09  round 6  home  Birch  Mill Lane

    """
  with_files(trio_league + "closed: Mill Lane on 2027-09-18", trio_season, () => {
    expect run_command("switch league season Ash Birch --today 2027-09-18")
      == CommandResult { stdout: switched }
    expect read_file("season") == saved
    shown = run_command("show league season --today 2027-09-18")
    expect shown.exit_code == 0 and shown.stdout.contains(card)
    expect run_command("switch league season Cedar Birch --today 2027-09-18")
      == refused("2027-09-04 has passed")
  })
}

test "a switched match waits in the place of a return that was postponed" with scenarios {
  switched = """
    Cedar v Ash is now on Sat 2027-10-02, at Hill Top.
    Ash v Cedar is now waiting for a date.

    """
  offer = """
    Ash v Cedar (One) was postponed from Sat 2027-09-11.
      Makeup dates:
        Sat 2027-10-16

    """
  saved = trio_season
    .replace("2,2027-09-11,Cedar,Ash,", "2,2027-09-11,Ash,Cedar,postponed")
    .replace("5,2027-10-02,Ash,Cedar", "5,2027-10-02,Cedar,Ash")
  files = "league season --today 2027-09-20"
  with_files(trio_league, trio_season.replace("Cedar,Ash,", "Cedar,Ash,postponed"), () => {
    expect run_command("switch {files} ash CEDAR") == CommandResult { stdout: switched }
    expect read_file("season") == saved
    expect run_command("postpone {files} Ash Cedar") == CommandResult { stdout: offer }
    expect run_command("switch {files} Ash Cedar") == refused("Ash v Cedar has no date to keep")
  })
}

test "a derby is switched with a return that never had a date, or has no row" with scenarios {
  (row, round) = each(("2,,Ash,Birch,\n", "2"), ("", ""))
  switched = """
    Ash v Birch is now on Sat 2027-09-04, at Mill Lane.
    Birch v Ash is now waiting for a date.

    """
  complaint = """
    Birch v Ash (One) has no date.
      It's the derby for Sat 2027-09-04, but Ash v Birch is on that day.
      Makeup dates:
        Sat 2027-09-11, Sat 2027-09-18, Sat 2027-09-25

    """
  with_files(pair_league, "{header}\n1,2027-09-04,Birch,Ash,\n{row}", () => {
    expect run_command("switch league season Birch Ash {preseason}")
      == CommandResult { stdout: switched }
    expect read_file("season") == "{header}\n1,2027-09-04,Ash,Birch,\n{round},,Birch,Ash,\n"
    shown = run_command(show_season)
    expect shown.exit_code == 1 and shown.stdout.ends_with(complaint)
    expect run_command("switch league season Birch Ash {preseason}")
      == refused("Birch v Ash has no date to keep")
  })
}

test "a switch is refused if a day has passed, or the teams aren't a match" with scenarios {
  (operands, message) = each(
    ("Ash Birch --today 2027-09-19", "2027-09-18 has passed"),
    ("Birch Ash --today 2027-09-19", "2027-09-18 has passed"),
    ("Ash Birch --today 2027-10-10", "2027-09-18 has passed"),
    ("Birch Ash --today 2027-10-10", "2027-09-18 has passed"),
    ("Ash Fir --today 2027-09-01", "the league has no team called \"Fir\""),
    ("Ash Ash --today 2027-09-01", "Ash v Ash isn't a league match"),
  )
  closure = each("", "closed: Mill Lane on 2027-09-18")
  with_files(trio_league + closure, trio_season, () => {
    expect run_command("switch league season {operands}") == refused(message)
    expect read_file("season") == trio_season
  })
}

test "a switch is refused whole if either match can't be played on its new date" with scenarios {
  first = "Birch v Ash can't be on Sat 2027-09-18"
  second = "Ash v Birch can't be on Sat 2027-10-09"
  tenants = "division: Two\nteam: Deal at The Rec\nteam: Elm at Mill Lane"
  (lines, row, message) = each(
    ("closed: The Rec on 2027-09-18", "", "{first}: The Rec is closed"),
    ("closed: Mill Lane on 2027-09-18 to 2027-10-09", "", "{second}: Mill Lane is closed"),
    ("unavailable: Ash on 2027-09-18, 2027-10-09", "", "{first}: Ash is unavailable"),
    ("unavailable: Birch on 2027-10-09", "", "{second}: Birch is unavailable"),
    (tenants, "1,2027-09-18,Deal,Elm,", "{first}: The Rec is taken by Deal v Elm"),
    (tenants, "1,2027-10-09,Elm,Deal,", "{second}: Mill Lane is taken by Elm v Deal"),
    ("team: Deal at Seaside", "3,2027-09-18,Deal,Ash,", "{first}: Deal v Ash is on that day"),
  )
  with_files(trio_league + lines, trio_season + row, () => {
    expect run_command("switch league season Ash Birch {preseason}") == refused(message)
    expect read_file("season") == trio_season + row
  })
}

test "a match isn't switched from an open ground to a closed one" with scenarios {
  with_files(sharing_trio_league, trio_season, () => {
    expect run_command("switch league season Ash Birch {preseason}")
      == refused("Birch v Ash can't be on Sat 2027-09-18: The Rec is closed")
    expect read_file("season") == trio_season
  })
}

test "whatever fails, both matches are switched or neither is" with scenarios {
  with_files(trio_league, trio_season, () => {
    check_all_or_nothing("switch league season Ash Birch {preseason}", reads: [show_season])
  })
}

test "a switch takes turns with another change" with scenarios {
  other = each(
    "switch league season Ash Birch {preseason}",
    "switch league season Ash Cedar {preseason}",
    "postpone league season Birch Ash {preseason}",
  )
  with_files(trio_league, trio_season, () => {
    command = "switch league season Ash Birch {preseason}"
    check_concurrent(command, other, reads: [show_season])
  })
}
