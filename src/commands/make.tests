// Tests of `make`: what it prints and saves, how it reads a league, and how it spreads the rounds.
import time { Date }
import server/scenarios { CommandResult, read_file, run_command, write_file }
import ../helpers { small_league_text }
import ../main { refused, with_files }
import ./samples {
  pair_league, pair_season, preseason, sharing_trio_league, three_teams, trio_season, two_divisions,
  two_teams,
}

test "make prints the season by date and by team" with scenarios {
  expected = """
    2 of 2 matches have a date.

    BY DATE

    Sat 2027-09-04
      One  round 1  Birch v Ash  The Rec

    Sat 2027-09-11
      One  round 2  Ash v Birch  Mill Lane

    BY TEAM

    Ash (One): 1 home, 1 away, longest spell 1
      Sat 2027-09-04  round 1  away  Birch  The Rec
      Sat 2027-09-11  round 2  home  Birch  Mill Lane

    Birch (One): 1 home, 1 away, longest spell 1
      Sat 2027-09-04  round 1  home  Ash  The Rec
      Sat 2027-09-11  round 2  away  Ash  Mill Lane

    UNRESOLVED

    Nothing. Every match has a date.

    """
  with_files(pair_league, () => {
    expect run_command("make league") == CommandResult { stdout: expected }
  })
}

test "a clash is listed with its cause, and the exit code is 1" with scenarios {
  expected = """
    UNRESOLVED

    Ash v Birch (One) has no date.
      Both teams are free on Sat 2027-09-11, but Mill Lane is closed.
      Makeup dates:
        Sat 2027-09-18, Sat 2027-09-25

    """
  with_files(pair_league + "closed: Mill Lane on 2027-09-11", () => {
    made = run_command("make league --today 2027-08-01")
    expect made.exit_code == 1 and made.stdout.ends_with(expected)
  })
}

test "a saved season is shown as it was made, and is never overwritten" with scenarios {
  with_files(pair_league, () => {
    made = run_command("make league --save season")
    expect read_file("season") == pair_season
    expect run_command("show league season") == made
    for name in ["season", "league"] {
      expect run_command("make league --save {name}")
        == refused("{name} already exists. Choose another name, or remove it first")
    }

    expect read_file("league") == pair_league
  })
}

test "a season file that make didn't write is left alone too" with scenarios {
  with_files(sharing_trio_league, trio_season, () => {
    expect run_command("make league --save season {preseason}")
      == refused("season already exists. Choose another name, or remove it first")
    expect read_file("season") == trio_season
  })
}

test "a bad league file is refused" with scenarios {
  with_files(pair_league, () => {
    expect run_command("make other") == refused("other: no such file or folder")
    write_file("other", small_league_text(below: "team: Fir"))
    expect run_command("make other") == refused("other, line 12: expected team: NAME at GROUND")
    expect run_command("--help").stdout.contains("usage")
  })
}

test "a ground whose name has no letter or digit is refused" with scenarios {
  with_files(sharing_trio_league.replace("Cedar at Mill Lane", "Cedar at ???"), () => {
    expect run_command("make league {preseason}")
      == refused("league, line 6: \"???\" has no letter or digit, so it can't be a name")
  })
}

test "what's left of a line before its comment is refused as usual" with scenarios {
  with_files(pair_league + "team: Eagles #A at Hill Top", () => {
    expect run_command("make league") == refused("league, line 7: expected team: NAME at GROUND")
  })
}

test "a note after a ground's name doesn't get the ground booked twice" with scenarios {
  league = """
    dates: 2027-09-04, 2027-09-11
    spare: 2027-09-18
    {two_teams}
    division: Two
    team: Cedar at Mill Lane # shared with Ash
    team: Deal at Seaside
    derby: Ash v Birch on 2027-09-04
    """
  expected = """
    4 of 4 matches have a date.
    Mill Lane is shared by Ash and Cedar.

    BY DATE

    Sat 2027-09-04
      One  round 1  Ash v Birch   Mill Lane
      Two  round 1  Deal v Cedar  Seaside

    Sat 2027-09-11
      One  round 2  Birch v Ash   The Rec
      Two  round 2  Cedar v Deal  Mill Lane

    BY TEAM

    """
  with_files(league, () => {
    made = run_command("make league --seed 2 {preseason} --save noted")
    expect made.exit_code == 0 and made.stdout.starts_with(expected)

    write_file("league", league.replace(" # shared with Ash", ""))
    expect run_command("make league --seed 2 {preseason} --save plain") == made
    expect read_file("noted") == read_file("plain")
  })
}

test "make keeps apart two teams that spell their ground differently" with scenarios {
  (first, second) = each(
    ("Hill Top", "Hilltop"),
    ("Pitch 'A'", "Pitch «A»"),
    ("St Mary's", "St. Mary's"),
    ("Kadıköy", "KADIKÖY"),
  )
  league = """
    dates: 2027-09-04, 2027-09-11
    division: One
    team: Ash at {first}
    team: Birch at The Rec
    division: Two
    team: Cedar at {second}
    team: Deal at Seaside
    derby: Ash v Birch on 2027-09-04
    """
  with_files(league, () => {
    made = run_command("make league --save season")
    expect made.exit_code == 0 and made.stdout.contains("{first} is shared by Ash and Cedar.")
    expect (read_file("season") else "").contains("2027-09-11,Cedar,Deal")
  })
}

test "rest changes no date in a new season" with scenarios {
  league = pair_league.replace("2027-09-11", "2027-09-05")
  with_files(league, () => {
    made = run_command("make league")
    write_file("league", "rest: 6\n" + league)
    expect made.exit_code == 0 and run_command("make league") == made
  })
}

test "six teams with thirty dates play every three or four weeks, from first to last"
    with scenarios {
  var league = "dates: 2027-09-04 to 2028-03-25 weekly\ndivision: One\n"
  for team in 0..6 { league += "team: T{team} at G{team}\n" }
  with_files(league, () => {
    made = run_command("make league --seed 2")
    dates = made.stdout.lines().filter_map(line => Date.parse(try line.strip_prefix("Sat ")))
    expect dates.size == 10 and "{dates[0]} to {dates[9]}" == "2027-09-04 to 2028-03-25"
    for round in 1..10 {
      expect time.days_between(dates[round - 1], dates[round]) is 21 | 28
    }
  })
}

test "a season that opens with a derby still ends on the last date" with scenarios {
  league = """
    dates: 2027-09-04 to 2027-10-09 weekly
    {two_teams}
    derby: Ash v Birch on 2027-09-04
    """
  expected = """
    2 of 2 matches have a date.

    BY DATE

    Sat 2027-09-04
      One  round 1  Ash v Birch  Mill Lane

    Sat 2027-10-09
      One  round 2  Birch v Ash  The Rec

    BY TEAM

    Ash (One): 1 home, 1 away, longest spell 1
      Sat 2027-09-04  round 1  home  Birch  Mill Lane
      Sat 2027-10-09  round 2  away  Birch  The Rec

    Birch (One): 1 home, 1 away, longest spell 1
      Sat 2027-09-04  round 1  away  Ash  Mill Lane
      Sat 2027-10-09  round 2  home  Ash  The Rec

    UNRESOLVED

    Nothing. Every match has a date.

    """
  with_files(league, () => {
    expect run_command("make league --seed 1 {preseason}") == CommandResult { stdout: expected }
  })
}

test "two divisions that share a ground both open on the first date and end on the last"
    with scenarios {
  league = """
    dates: 2027-09-04 to 2027-10-23 weekly
    {two_divisions}
    derby: Ash v Birch on 2027-09-04
    """
  expected = """
    4 of 4 matches have a date.
    Mill Lane is shared by Ash and Cedar.

    BY DATE

    Sat 2027-09-04
      One  round 1  Ash v Birch   Mill Lane
      Two  round 1  Deal v Cedar  Seaside

    Sat 2027-10-23
      One  round 2  Birch v Ash   The Rec
      Two  round 2  Cedar v Deal  Mill Lane

    BY TEAM

    Ash (One): 1 home, 1 away, longest spell 1
      Sat 2027-09-04  round 1  home  Birch  Mill Lane
      Sat 2027-10-23  round 2  away  Birch  The Rec

    Birch (One): 1 home, 1 away, longest spell 1
      Sat 2027-09-04  round 1  away  Ash  Mill Lane
      Sat 2027-10-23  round 2  home  Ash  The Rec

    Cedar (Two): 1 home, 1 away, longest spell 1
      Sat 2027-09-04  round 1  away  Deal  Seaside
      Sat 2027-10-23  round 2  home  Deal  Mill Lane

    Deal (Two): 1 home, 1 away, longest spell 1
      Sat 2027-09-04  round 1  home  Cedar  Seaside
      Sat 2027-10-23  round 2  away  Cedar  Mill Lane

    UNRESOLVED

    Nothing. Every match has a date.

    """
  with_files(league, () => {
    expect run_command("make league --seed 1 {preseason}") == CommandResult { stdout: expected }
  })
}

// The report's headings for the teams with three or more in a row at home or away.
fn long_spells(report: Str) -> List<Str> {
  report.lines()
    .filter(line => line.cut_text("longest spell ").1 is some(n) and n != "1" and n != "2")
}

// In these two leagues every ground is shared, several are closed, and few dates are to spare.
const eighteen_teams = """
  dates: 2027-09-04 to 2028-02-12 weekly
  blocked: 2028-01-01, 2028-01-08
  division: One
  team: Ash at Mill Lane
  team: Birch at The Rec
  team: Cedar at The Rec
  team: Deal at Mill Lane
  team: Elm at Hill Top
  team: Fen at Hill Top
  team: Gorse at Seaside
  team: Holt at Seaside
  team: Ivy at The Green
  team: Juniper at Fen Road
  division: Two
  team: Kew at The Common
  team: Larch at Fen Road
  team: Maple at School Field
  team: Nettle at School Field
  team: Oak at The Common
  team: Pine at The Green
  team: Quince at Bridge Meadow
  team: Rowan at Bridge Meadow
  closed: Fen Road on 2027-09-18
  closed: Mill Lane on 2027-11-20
  closed: Mill Lane on 2028-01-22
  closed: Mill Lane on 2028-02-05
  closed: The Rec on 2027-12-25
  closed: The Rec on 2028-01-15
  derby: Pine v Maple on 2027-11-13
  """

const fourteen_teams = """
  dates: 2027-09-04 to 2027-12-25 weekly
  blocked: 2027-09-25
  division: One
  team: Ash at Mill Lane
  team: Birch at The Rec
  team: Cedar at Hill Top
  team: Deal at Mill Lane
  team: Elm at Hill Top
  team: Fen at The Rec
  team: Gorse at Seaside
  team: Holt at Seaside
  division: Two
  team: Ivy at The Green
  team: Juniper at The Green
  team: Kew at Fen Road
  team: Larch at Fen Road
  team: Maple at The Common
  team: Nettle at The Common
  closed: Hill Top on 2027-09-11
  closed: Hill Top on 2027-11-06
  closed: The Common on 2027-11-20
  closed: The Rec on 2027-09-11
  closed: The Rec on 2027-11-27
  """

test "an even spread gives way if fewer teams then have three in a row" with scenarios {
  set_time_limit(120s)
  (league, match_count) = each((eighteen_teams, 146), (fourteen_teams, 86))
  with_files(league, () => {
    made = run_command("make league --seed 1")
    expect made.exit_code == 0
    expect made.stdout.starts_with("{match_count} of {match_count} matches have a date.")
    headings = long_spells(made.stdout)
    expect headings.size <= 1 and headings.all(heading => heading.ends_with("longest spell 3"))
  })
}

// Every match is a derby.
test "rounds stay evenly spread if derbies leave no way round three in a row" with scenarios {
  league = """
    dates: 2027-09-04 to 2027-11-13 weekly
    {three_teams}
    team: Deal at Seaside
    derby: Ash v Birch on 2027-09-04
    derby: Cedar v Deal on 2027-09-04
    derby: Ash v Cedar on 2027-09-18
    derby: Deal v Birch on 2027-09-18
    derby: Ash v Deal on 2027-10-02
    derby: Birch v Cedar on 2027-10-02
    derby: Birch v Ash on 2027-10-16
    derby: Deal v Cedar on 2027-10-16
    derby: Cedar v Ash on 2027-10-30
    derby: Birch v Deal on 2027-10-30
    derby: Deal v Ash on 2027-11-13
    derby: Cedar v Birch on 2027-11-13
    """
  expected = """
    12 of 12 matches have a date.

    BY DATE

    Sat 2027-09-04
      One  round 1  Ash v Birch   Mill Lane
      One  round 1  Cedar v Deal  Hill Top

    Sat 2027-09-18
      One  round 2  Ash v Cedar   Mill Lane
      One  round 2  Deal v Birch  Seaside

    Sat 2027-10-02
      One  round 3  Ash v Deal     Mill Lane
      One  round 3  Birch v Cedar  The Rec

    Sat 2027-10-16
      One  round 4  Birch v Ash   The Rec
      One  round 4  Deal v Cedar  Seaside

    Sat 2027-10-30
      One  round 5  Birch v Deal  The Rec
      One  round 5  Cedar v Ash   Hill Top

    Sat 2027-11-13
      One  round 6  Cedar v Birch  Hill Top
      One  round 6  Deal v Ash     Seaside

    BY TEAM

    Ash (One): 3 home, 3 away, longest spell 3
      Sat 2027-09-04  round 1  home  Birch  Mill Lane
      Sat 2027-09-18  round 2  home  Cedar  Mill Lane
      Sat 2027-10-02  round 3  home  Deal   Mill Lane
      Sat 2027-10-16  round 4  away  Birch  The Rec
      Sat 2027-10-30  round 5  away  Cedar  Hill Top
      Sat 2027-11-13  round 6  away  Deal   Seaside

    Birch (One): 3 home, 3 away, longest spell 3
      Sat 2027-09-04  round 1  away  Ash    Mill Lane
      Sat 2027-09-18  round 2  away  Deal   Seaside
      Sat 2027-10-02  round 3  home  Cedar  The Rec
      Sat 2027-10-16  round 4  home  Ash    The Rec
      Sat 2027-10-30  round 5  home  Deal   The Rec
      Sat 2027-11-13  round 6  away  Cedar  Hill Top

    Cedar (One): 3 home, 3 away, longest spell 3
      Sat 2027-09-04  round 1  home  Deal   Hill Top
      Sat 2027-09-18  round 2  away  Ash    Mill Lane
      Sat 2027-10-02  round 3  away  Birch  The Rec
      Sat 2027-10-16  round 4  away  Deal   Seaside
      Sat 2027-10-30  round 5  home  Ash    Hill Top
      Sat 2027-11-13  round 6  home  Birch  Hill Top

    Deal (One): 3 home, 3 away, longest spell 1
      Sat 2027-09-04  round 1  away  Cedar  Hill Top
      Sat 2027-09-18  round 2  home  Birch  Seaside
      Sat 2027-10-02  round 3  away  Ash    Mill Lane
      Sat 2027-10-16  round 4  home  Cedar  Seaside
      Sat 2027-10-30  round 5  away  Birch  The Rec
      Sat 2027-11-13  round 6  home  Ash    Seaside

    UNRESOLVED

    Nothing. Every match has a date.

    """
  with_files(league, () => {
    expect run_command("make league --seed 1 {preseason}") == CommandResult { stdout: expected }
  })
}
