// Tests of `washout`.
import server/scenarios {
  CommandResult, check_all_or_nothing, check_concurrent, read_file, run_command,
}
import ../main { changed_rows, refused, with_files }
import ./samples {
  preseason, sharing_trio_league, show_season, trio_season, wet_league, wet_season,
}

test "washout calls off a day's matches in league order, past or future" with scenarios {
  expected = """
    Ash v Birch (One) was postponed from Sat 2027-09-18.
    Deal v Elm (Two) was postponed from Sat 2027-09-18.
    Fen v Gorse (Three) was postponed from Sat 2027-09-18.

    """
  command = "washout league season 2027-09-18 --today {each("2027-09-17", "2027-09-23")}"
  with_files(wet_league, wet_season, () => {
    expect run_command(command) == CommandResult { stdout: expected }
    expect changed_rows(wet_season) == [
      "3,2027-09-18,Ash,Birch,postponed",
      "1,2027-09-18,Deal,Elm,postponed",
      "1,2027-09-18,Fen,Gorse,postponed",
    ]
    expect run_command(command) == refused("there's no match to call off")
  })
}

test "washout may be for just one ground" with scenarios {
  expected = """
    Ash v Birch (One) was postponed from Sat 2027-09-18.
    Deal v Elm (Two) was postponed from Sat 2027-09-18.

    """
  with_files(wet_league, wet_season, () => {
    expect run_command("washout league season 2027-09-18 --ground 'mill lane' {preseason}")
      == CommandResult { stdout: expected }
    expect changed_rows(wet_season)
      == ["3,2027-09-18,Ash,Birch,postponed", "1,2027-09-18,Deal,Elm,postponed"]
  })
}

test "a washout that's refused says why, and leaves the file alone" with scenarios {
  (operands, message) = each(
    ("2027-09-18 --ground Seaside", "no team plays at Seaside"),
    ("2027-09-18 --ground 'The Rec'", "there's no match to call off"),
    ("2027-09-11", "there's no match to call off"),
  )
  with_files(wet_league, wet_season, () => {
    expect run_command("washout league season {operands} {preseason}") == refused(message)
    expect read_file("season") == wet_season
  })
}

test "a ground that the league doesn't have is refused, whatever is on that day" with scenarios {
  with_files(sharing_trio_league, trio_season, () => {
    expect run_command("washout league season 2027-09-18 --ground Seaside {preseason}")
      == refused("no team plays at Seaside")
    expect read_file("season") == trio_season
  })
}

test "whatever fails, a washout calls off all of its matches or none" with scenarios {
  with_files(wet_league, wet_season, () => {
    check_all_or_nothing("washout league season 2027-09-18 {preseason}", reads: [show_season])
  })
}

test "a washout takes turns with another change" with scenarios {
  other = each(
    "washout league season 2027-09-18 {preseason}",
    "rebook league season Cedar Ash 2027-09-18 {preseason}",
  )
  with_files(wet_league, wet_season, () => {
    command = "washout league season 2027-09-18 {preseason}"
    check_concurrent(command, other, reads: [show_season])
  })
}
