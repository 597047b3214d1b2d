// Tests of `show`, mostly on seasons that an edit to one of the files has spoiled.
import server/scenarios { CommandResult, run_command }
import ../main { refused, with_files }
import ./samples { header, pair_league, pair_season, sharing_trio_league, show_season, trio_season }

test "show lists what later edits have spoiled" with scenarios {
  (line, complaint) = each(
    (
      "closed: The Rec on 2027-09-04",
      "Birch v Ash (One) is down for Sat 2027-09-04, but The Rec is closed.",
    ),
    (
      "derby: Ash v Birch on 2027-09-18",
      "is on Sat 2027-09-11, but its \"derby:\" line says 2027-09-18.",
    ),
    ("team: Cedar at Hill Top", "Cedar v Ash (One) has no date."),
  )
  with_files(pair_league + line, pair_season, () => {
    shown = run_command("show league season")
    expect shown.exit_code == 1 and shown.stdout.contains(complaint)
  })
}

test "show lists byes that an edit has made unequal" with scenarios {
  with_files(pair_league, pair_season + "3,,Ash,,bye", () => {
    shown = run_command("show league season")
    expect shown.exit_code == 1 and shown.stdout.ends_with("the same number of byes.\n")
  })
}

test "a match with no date, a derby on the wrong day and unequal byes are all listed"
    with scenarios {
  league = sharing_trio_league + "closed: The Rec on 2027-10-09\nderby: Cedar v Ash on 2027-10-16"
  season = trio_season
    .replace("6,2027-10-09,Birch,Ash,", "6,,Birch,Ash,")
    .replace("6,2027-10-09,Cedar,,bye\n", "")
  expected = """
    5 of 6 matches have a date.
    Mill Lane is shared by Ash and Cedar.

    BY DATE

    Sat 2027-09-04
      One  round 1  Birch v Cedar  The Rec
      One  round 1  Bye: Ash

    Sat 2027-09-11
      One  round 2  Cedar v Ash  Mill Lane
      One  round 2  Bye: Birch

    Sat 2027-09-18
      One  round 3  Ash v Birch  Mill Lane
      One  round 3  Bye: Cedar

    Sat 2027-09-25
      One  round 4  Cedar v Birch  Mill Lane
      One  round 4  Bye: Ash

    Sat 2027-10-02
      One  round 5  Ash v Cedar  Mill Lane
      One  round 5  Bye: Birch

    BY TEAM

    Ash (One): 2 home, 1 away, 2 byes, longest spell 2
      Sat 2027-09-04  round 1  bye
      Sat 2027-09-11  round 2  away  Cedar  Mill Lane
      Sat 2027-09-18  round 3  home  Birch  Mill Lane
      Sat 2027-09-25  round 4  bye
      Sat 2027-10-02  round 5  home  Cedar  Mill Lane
      no date         round 6  away  Birch  The Rec

    Birch (One): 1 home, 2 away, 2 byes, longest spell 2
      Sat 2027-09-04  round 1  home  Cedar  The Rec
      Sat 2027-09-11  round 2  bye
      Sat 2027-09-18  round 3  away  Ash    Mill Lane
      Sat 2027-09-25  round 4  away  Cedar  Mill Lane
      Sat 2027-10-02  round 5  bye
      no date         round 6  home  Ash    The Rec

    Cedar (One): 2 home, 2 away, 1 bye, longest spell 2
      Sat 2027-09-04  round 1  away  Birch  The Rec
      Sat 2027-09-11  round 2  home  Ash    Mill Lane
      Sat 2027-09-18  round 3  bye
      Sat 2027-09-25  round 4  home  Birch  Mill Lane
      Sat 2027-10-02  round 5  away  Ash    Mill Lane

    UNRESOLVED

    Birch v Ash (One) has no date.
      Both teams are free on Sat 2027-10-09, but The Rec is closed.
      Makeup dates:
        Sat 2027-10-16, Sat 2027-10-23

    Cedar v Ash (One) is on Sat 2027-09-11, but its "derby:" line says 2027-10-16.

    The teams in One don't all have the same number of byes.

    """
  with_files(league, season, () => {
    expect run_command(show_season) == CommandResult { exit_code: 1, stdout: expected }
  })
}

test "a row that lacks a team is refused at its line, which counts empty rows" with scenarios {
  season = "{header}\n1,2027-09-04,Birch,Ash,\n,,,,\n2,2027-09-11,Ash,,\n"
  with_files(pair_league, season, () => {
    expect run_command(show_season) == refused("season, line 4: a team's name is missing")
  })
}

test "every kind of line may have a comment, and a name may have a number" with scenarios {
  league = """
    #2 in our series of seasons
    dates: 2027-09-04, 2027-09-11 # Saturdays
    spare: 2027-09-18, 2027-09-25, 2027-10-02#, 2027-10-09
    blocked: 2027-09-25 #cup day
    division: One # the only one
    team: Ash #1 at Pitch #1 # they train at the school
    team: Birch at Pitch #2 # muddy
    closed: Pitch #2 on 2027-09-11, 2027-09-18 # work on the drains
    derby: Ash #1 v Birch on 2027-09-04 #
    """
  season = "{header}\n1,2027-09-04,Ash #1,Birch,\n2,2027-09-11,Birch,Ash #1,\n"
  expected = """
    1 of 2 matches have a date.

    BY DATE

    Sat 2027-09-04
      One  round 1  Ash #1 v Birch  Pitch #1

    BY TEAM

    Ash #1 (One): 1 home, 0 away, longest spell 1
      Sat 2027-09-04  round 1  home  Birch  Pitch #1
      no date         round 2  away  Birch  Pitch #2

    Birch (One): 0 home, 1 away, longest spell 1
      Sat 2027-09-04  round 1  away  Ash #1  Pitch #1
      no date         round 2  home  Ash #1  Pitch #2

    UNRESOLVED

    Birch v Ash #1 (One) is down for Sat 2027-09-11, but Pitch #2 is closed.
      Makeup dates:
        Sat 2027-10-02

    """
  with_files(league, season, () => {
    expect run_command(show_season) == CommandResult { exit_code: 1, stdout: expected }
  })
}

test "a ground is booked once a day however it's spelled, and printed as it first was"
    with scenarios {
  league = """
    dates: 2027-09-04, 2027-09-11
    spare: 2027-09-18
    division: One
    team: Ash at Hill Top
    team: Birch at Pitch 'A'
    division: Two
    team: Cedar at Pitch «A»
    team: Deal at Kadıköy
    division: Three
    team: Elm at Hilltop
    team: Fen at Pitch B
    division: Four
    team: Gorse at KADIKÖY
    team: Holt at Hill Top 2
    """
  season = """
    {header}
    1,2027-09-04,Birch,Ash,
    1,2027-09-04,Cedar,Deal,
    1,2027-09-04,Elm,Fen,
    1,2027-09-04,Holt,Gorse,
    2,2027-09-11,Ash,Birch,
    2,2027-09-11,Deal,Cedar,
    2,2027-09-11,Fen,Elm,
    2,2027-09-11,Gorse,Holt,
    """
  expected = """
    6 of 8 matches have a date.
    Hill Top is shared by Ash and Elm.
    Pitch 'A' is shared by Birch and Cedar.
    Kadıköy is shared by Deal and Gorse.

    BY DATE

    Sat 2027-09-04
      One    round 1  Birch v Ash   Pitch 'A'
      Three  round 1  Elm v Fen     Hill Top
      Four   round 1  Holt v Gorse  Hill Top 2

    Sat 2027-09-11
      One    round 2  Ash v Birch   Hill Top
      Two    round 2  Deal v Cedar  Kadıköy
      Three  round 2  Fen v Elm     Pitch B

    BY TEAM

    Ash (One): 1 home, 1 away, longest spell 1
      Sat 2027-09-04  round 1  away  Birch  Pitch 'A'
      Sat 2027-09-11  round 2  home  Birch  Hill Top

    Birch (One): 1 home, 1 away, longest spell 1
      Sat 2027-09-04  round 1  home  Ash  Pitch 'A'
      Sat 2027-09-11  round 2  away  Ash  Hill Top

    Cedar (Two): 0 home, 1 away, longest spell 1
      Sat 2027-09-11  round 2  away  Deal  Kadıköy
      no date         round 1  home  Deal  Pitch 'A'

    Deal (Two): 1 home, 0 away, longest spell 1
      Sat 2027-09-11  round 2  home  Cedar  Kadıköy
      no date         round 1  away  Cedar  Pitch 'A'

    Elm (Three): 1 home, 1 away, longest spell 1
      Sat 2027-09-04  round 1  home  Fen  Hill Top
      Sat 2027-09-11  round 2  away  Fen  Pitch B

    Fen (Three): 1 home, 1 away, longest spell 1
      Sat 2027-09-04  round 1  away  Elm  Hill Top
      Sat 2027-09-11  round 2  home  Elm  Pitch B

    Gorse (Four): 0 home, 1 away, longest spell 1
      Sat 2027-09-04  round 1  away  Holt  Hill Top 2
      no date         round 2  home  Holt  Kadıköy

    Holt (Four): 1 home, 0 away, longest spell 1
      Sat 2027-09-04  round 1  home  Gorse  Hill Top 2
      no date         round 2  away  Gorse  Kadıköy

    UNRESOLVED

    Cedar v Deal (Two) is down for Sat 2027-09-04, but Pitch 'A' is taken by Birch v Ash.
      Makeup dates:
        Sat 2027-09-18

    Gorse v Holt (Four) is down for Sat 2027-09-11, but Kadıköy is taken by Deal v Cedar.
      Makeup dates:
        Sat 2027-09-18

    """
  with_files(league, season, () => {
    expect run_command(show_season) == CommandResult { exit_code: 1, stdout: expected }
  })
}
