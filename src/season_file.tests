import ./helpers { Sketch, edited_season, small_league, versus, week }
import ./planner

const header = "round,date,home,away,status\n"

test "a saved season reads back the same" (sketch: Sketch) {
  expect_round_trip(planner.plan(sketch.league()))
}

test "so does one with postponed and clashing matches" (sketch: Sketch, seed: u16) {
  expect_round_trip(edited_season(sketch.league(), seed))
}

fn expect_round_trip(season: Season) {
  loaded = decode(season.league, encode(season))
  expect loaded.statuses == season.statuses
  expect loaded.rounds.by_fixture == season.rounds.by_fixture
  expect loaded.rounds.byes.size == season.rounds.byes.size
  for bye in season.rounds.byes {
    expect loaded.rounds.byes.count(other => other == bye)
      == season.rounds.byes.count(other => other == bye)
  }
}

test "awkward names survive" {
  name = each("Dog, \"Duck\" & Co", "=SUM(A1)", "'t Zand", "'=x", "1860", "Élan", "bye")
  season = planner.plan(small_league(below: "team: {name} at Far Field"))
  expect decode(season.league, encode(season)).statuses == season.statuses
}

test "a row that clashes is kept but not booked, and stays so when it's saved again" {
  league = small_league(below: "closed: Seaside on {week(1)}")
  season =
    decode(league, "{header}1,{week(0)},Ash II,Elm,\n1,{week(0)},Ash,Birch,\n2,{week(1)},Deal,Ash,")
  expect season.statuses[versus(league, "Ash II", "Elm")] == :booked(week(0))
  expect season.statuses[versus(league, "Ash", "Birch")] == :clashing(week(0))
  expect season.statuses[versus(league, "Deal", "Ash")] == :clashing(week(1))
  expect season.missing().size == 13
  expect decode(league, encode(season)).statuses == season.statuses
}

test "a mistake is reported with its line" {
  (row, message) = each(
    ("2,,ash,birch,", "Ash v Birch is here twice"),
    ("2,,Ash,Elm,", "Ash v Elm isn't a league match"),
    ("2,,Ash,Fir,", "the league has no team called \"Fir\""),
    ("0,,Ash,Deal,", "0 isn't a round's number"),
    ("2,4/9/27,Ash,Deal,", "4/9/27 isn't a real date in the form 2027-09-04"),
    ("2,,Ash,Deal,off", "the status has to be empty, postponed or bye"),
    ("2,,Ash,Deal,postponed", "a postponed match needs the date that it lost"),
    ("2,,Ash,Deal,bye", "a bye needs a round, and no away team"),
  )
  expect mistake_in("{header}1,,Ash,Birch,\n{row}") == Mistake { line: 3, message }
}

test "other columns are refused" {
  expect mistake_in("")?.line == 1
  expect mistake_in("round,date,home,away,status,score\n")?.line == 1
  expect mistake_in("{header}1,,Ash\n")?.line == 2
}

test "a damaged file is read or refused, without a panic" (position: u16, new_byte: u8?) {
  var damaged = concat([header, "1,2027-09-04,\"Ash\",Birch,\n2,2027-09-11,Elm,,bye\n"])
  at = Int(position) % damaged.size
  if new_byte is some(byte) { damaged[at] = byte } else { damaged.truncate(at) }
  _ = mistake_in(damaged.utf8_lossy())
}

fn mistake_in(text: Str) -> Mistake? {
  league = small_league()
  _ = decode(league, text) catch e { return e }
  none
}
