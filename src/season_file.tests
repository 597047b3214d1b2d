import random
import ./helpers { Sketch, edited_season, small_league, versus, week }
import ./planner

const header = "round,date,home,away,status\n"

test "a saved season reads back the same" (sketch: Sketch) {
  expect_round_trip(planner.plan(sketch.league()))
}

test "so does one with postponed and clashing matches" (sketch: Sketch, seed: u16) {
  expect_round_trip(edited_season(sketch.league(), seed))
}

fn expect_round_trip(season: Season) {
  loaded = decode(season.league, encode(season))
  expect loaded.statuses == season.statuses
  expect loaded.rounds.by_fixture == season.rounds.by_fixture
  expect loaded.rounds.byes.size == season.rounds.byes.size
  for bye in season.rounds.byes {
    expect loaded.rounds.byes.count(other => other == bye)
      == season.rounds.byes.count(other => other == bye)
  }
}

test "awkward names survive" {
  name = each("Dog, \"Duck\" & Co", "=SUM(A1)", "'t Zand", "'=x", "1860", "Élan", "bye")
  season = planner.plan(small_league(below: "team: {name} at Far Field"))
  expect decode(season.league, encode(season)).statuses == season.statuses
}

test "a row that clashes is kept but not booked, and stays so when it's saved again" {
  league = small_league(below: "closed: Seaside on {week(1)}")
  season =
    decode(league, "{header}1,{week(0)},Ash II,Elm,\n1,{week(0)},Ash,Birch,\n2,{week(1)},Deal,Ash,")
  expect season.statuses[versus(league, "Ash II", "Elm")] == :booked(week(0))
  expect season.statuses[versus(league, "Ash", "Birch")] == :clashing(week(0))
  expect season.statuses[versus(league, "Deal", "Ash")] == :clashing(week(1))
  expect season.missing().size == 13
  expect decode(league, encode(season)).statuses == season.statuses
}

test "a mistake is reported with its line" {
  (row, message) = each(
    ("2,,ash,birch,", "Ash v Birch is here twice"),
    ("2,,Ash,Elm,", "Ash v Elm isn't a league match"),
    ("2,,Ash,Fir,", "the league has no team called \"Fir\""),
    ("0,,Ash,Deal,", "0 isn't a round's number"),
    ("2,4/9/27,Ash,Deal,", "4/9/27 isn't a real date in the form 2027-09-04"),
    ("2,,Ash,Deal,off", "the status has to be empty, postponed or bye"),
    ("2,,Ash,Deal,postponed", "a postponed match needs the date that it lost"),
    ("2,,Ash,Deal,bye", "a bye needs a round, and no away team"),
  )
  expect mistake_in("{header}1,,Ash,Birch,\n{row}") == Mistake { line: 3, message }
}

test "other columns are refused" {
  expect mistake_in("")?.line == 1
  expect mistake_in("round,date,home,away,status,score\n")?.line == 1
  expect mistake_in("{header}1,,Ash\n")?.line == 2
}

test "a damaged file is read or refused, without a panic" (position: u16, new_byte: u8?) {
  var damaged = concat([header, "1,2027-09-04,\"Ash\",Birch,\n2,2027-09-11,Elm,,bye\n"])
  at = Int(position) % damaged.size
  if new_byte is some(byte) { damaged[at] = byte } else { damaged.truncate(at) }
  _ = mistake_in(damaged.utf8_lossy())
}

fn mistake_in(text: Str) -> Mistake? {
  league = small_league()
  _ = decode(league, text) catch e { return e }
  none
}

const empty_rows: List<Text> = [",,,,", " , ,  , , ", `"",""," ","",""`, ",\u{a0},,\t,"]

// The rows with empty ones among them, even above the header, and each status in any case.
fn untidy(rows: [Str], edit rng: random.Rng) -> List<Text> {
  var lines = List<Text>()
  for at, row in rows {
    while rng.chance(0.3) { lines.push(empty_rows[rng.below(empty_rows.size)]) }
    (start, some(status)) = row.cut_last(',') else panic("a row has five cells")
    var line = "{start},"
    for letter in status.bytes {
      line.push_char(Char(if at > 0 and rng.chance(0.5) { letter.upper_ascii() } else { letter }))
    }

    lines.push(line)
  }

  while rng.chance(0.3) { lines.push(empty_rows[rng.below(empty_rows.size)]) }
  lines
}

test "empty rows and the case of a status never change the season that's read" (
  sketch: Sketch,
  seed: u16,
) {
  var rng = random.new(seed)
  league = sketch.league()
  tidy = encode(edited_season(league, seed))
  edited = untidy(tidy.lines(), edit rng).join(each("\n", "\r\n"))
  (expected, loaded) = (decode(league, tidy), decode(league, each("", "\u{feff}") + edited))
  expect loaded.statuses == expected.statuses and loaded.rounds == expected.rounds
  expect encode(loaded) == encode(expected)
}

test "a mistake's line counts the empty rows above it" (seed: u16) {
  var rng = random.new(seed)
  rows: List<Str> = [header.trim(), "1,,Ash,Birch,"]
  (at, bad_row) = (each(0..=2), each("2,,Ash,Fir,", "2,,Ash,,", "2,,Ash,Deal,,"))
  lines = untidy(rows.first_items(at) + [bad_row], edit rng)
  expect mistake_in(lines.join("\n"))?.line == lines.find(bad_row).map(index => index + 1)
}

test "a row that lacks a team says so, whatever else is wrong, unless its status is unknown" {
  (round, date) = (each("", "2", "x"), each("", "2027-09-04", "4/9/27"))
  (home, away) = (each("", " ", "Ash", "Fir"), each("", "\u{a0}", "Deal", "Fir"))
  status = each("", "Postponed", "BYE", "off")
  cells = [round, date, home, away, status]
  lacks_team = home.is_blank() or (away.is_blank() and status != "BYE")
  mistake = mistake_in("{header}{cells.join(",")}")
  if cells.all(cell => cell.is_blank()) {
    expect mistake is none
  } else if not lacks_team {
    expect mistake?.message != "a team's name is missing"
  } else if status == "off" {
    expect mistake == Mistake { line: 2, message: "the status has to be empty, postponed or bye" }
  } else {
    expect mistake == Mistake { line: 2, message: "a team's name is missing" }
  }
}

test "an empty row of another width is still refused" {
  expect mistake_in(header + each(",,,", ",,,,,"))?.line == 2
}
