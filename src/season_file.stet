// The season file, which is CSV that the secretary may edit. Its columns are in README.md.
import csv
import time { Date }
import unicode
import ./draw { Round }
import ./league { Fixture, League, TeamId }
import ./mistakes { Mistake }
import ./none_last
import ./season { Bye, Rounds, Season }

const columns: List<Text> = ["round", "date", "home", "away", "status"]

type Entry = meeting(Fixture) | postponed(Fixture) | bye(TeamId)

data Row { round: Round?, date: Date?, entry: Entry }

pub fn encode(season: Season) -> Text {
  league = season.league
  var writer = csv.Writer.for_people(',', line_ending: :lf)
  writer.write_row(columns)
  for row in rows_of(season) {
    writer.write_cell(row.round.map(round => "{round + 1}") else "")
    writer.write_cell(row.date.map(date => "{date}") else "")
    cells: List<Text> = match row.entry {
      :meeting(fixture) => [league.teams[fixture.home].name, league.teams[fixture.away].name, ""]
      :postponed(fixture) => [
        league.teams[fixture.home].name,
        league.teams[fixture.away].name,
        "postponed",
      ]
      :bye(team) => [league.teams[team].name, "", "bye"]
    }

    for cell in cells { writer.write_cell(cell) }
    writer.end_row()
  }

  writer.take_text()
}

// Of two rows that clash, the earlier is booked. So a clashing match has to be written after the
// others of its date, or it could take one's place when the file is next read.
fn rows_of(season: Season) -> List<Row> {
  clashing = season.statuses.keys().filter(fixture => season.statuses[fixture] is :clashing(_))
  others = season.league.fixtures().filter(f => season.statuses.get(f) is not some(:clashing(_)))
  var rows = (others + clashing).map(fixture => row_of(season, fixture))
  for bye in season.rounds.byes {
    rows.push(Row { round: bye.round, date: bye.date, entry: :bye(bye.team) })
  }

  rows.sort_by(row => none_last.date(row.date))
  rows
}

fn row_of(season: Season, fixture: Fixture) -> Row {
  round = season.rounds.by_fixture.get(fixture)
  match season.statuses.get(fixture) {
    none => Row { round, date: none, entry: :meeting(fixture) }
    some(:booked(date)) | some(:clashing(date)) => Row { round, date, entry: :meeting(fixture) }
    some(:postponed(date)) => Row { round, date, entry: :postponed(fixture) }
  }
}

// The league may have changed since the file was written. A match that can no longer have its date
// comes back as clashing, and one that has no row as missing.
pub fn decode(league: League, text: Str) -> Season {
  // So a Season's claims are about this league's grounds, closures and blocked dates.
  claim if succeeds { identical(result.league, league) }

  rows = read_rows(league, text) catch csv.ParseError(e) {
    fail Mistake { line: e.line, message: "{e.kind.message()}" }
  }

  var rounds = Rounds {}
  for row in rows {
    round = row.round else continue
    match row.entry {
      :meeting(fixture) | :postponed(fixture) => rounds.by_fixture[fixture] = round
      :bye(team) => rounds.byes.push(Bye { team, round, date: row.date })
    }
  }

  var season = Season(league, rounds)
  for row in rows {
    date = row.date else continue
    match row.entry {
      :meeting(fixture) => season.restore(fixture, date)
      :postponed(fixture) => season.call_off(fixture, date)
      :bye(_) => {}
    }
  }

  season
}

type BadRow { message: Text }

fn read_rows(league: League, text: Str) -> List<Row> {
  // The reader would take an empty row for the header, but it skips blank lines and counts them.
  above = lines_above_header(text)
  blanked = "\n".repeat(above) + text.split('\n').list()[above..].join("\n")
  var reader = csv.named_reader(blanked, ',')

  // Any other column would be lost when the file is next saved.
  if reader.names != columns {
    fail Mistake { line: above + 1, message: "expected the columns {columns.join(",")}" }
  }

  var rows = List<Row>(), seen = Set<Fixture>()
  while reader.next() {
    if is_empty_row(reader.row) { continue }
    cells = reader.row.map(cell => csv.unescape_formula(cell.trim()))
    row = parse_row(league, cells, edit seen) catch e {
      fail Mistake { line: reader.line, message: e.message }
    }

    rows.push(row)
  }

  rows
}

fn lines_above_header(text: Str) -> Int {
  var reader = csv.reader(text, ',')
  while reader.next() {
    if not is_empty_row(reader.row) { return reader.line - 1 }
  }

  0
}

// This is how a spreadsheet saves a row that was cleared.
fn is_empty_row(cells: [Text]) -> Bool {
  cells.size == columns.size and cells.all(cell => is_empty_cell(cell))
}

fn is_empty_cell(cell: Str) -> Bool { unicode.trim(cell).is_empty() }

fn parse_row(league: League, cells: [Text], edit seen: Set<Fixture>) -> Row {
  [round_cell, date_cell, home, away, status_cell] =
    cells else panic("a row is as long as the header")
  status = status_cell.lower_ascii()
  if is_empty_cell(home) or (is_empty_cell(away) and status != "bye") {
    check_status(status)  // It may be a misspelled bye, which needs no away team.
    fail BadRow { message: "a team's name is missing" }
  }

  (round, date) = (parse_round(round_cell), parse_date(date_cell))
  if status == "bye" {
    if round is none or not away.is_empty() {
      fail BadRow { message: "a bye needs a round, and no away team" }
    }

    return Row { round, date, entry: :bye(known_team(league, home)) }
  }

  fixture = Fixture { home: known_team(league, home), away: known_team(league, away) }
  if not league.has_fixture(fixture) {
    fail BadRow { message: mistakes.not_a_match(league, fixture) }
  }

  if not seen.add(fixture) {
    fail BadRow { message: "{league.title(fixture)} is here twice" }
  }

  if status == "postponed" {
    if date is none {
      fail BadRow { message: "a postponed match needs the date that it lost" }
    }

    return Row { round, date, entry: :postponed(fixture) }
  }

  check_status(status)
  Row { round, date, entry: :meeting(fixture) }
}

fn check_status(status: Str) {
  if status is not ("" | "postponed" | "bye") {
    fail BadRow { message: "the status has to be empty, postponed or bye" }
  }
}

fn parse_round(cell: Str) -> Round? {
  if cell.is_empty() { return none }
  if cell.to_int() is some(number) and number >= 1 and Round.of(number - 1) is some(round) {
    return round
  }

  fail BadRow { message: "{cell} isn't a round's number" }
}

fn parse_date(cell: Str) -> Date? {
  if cell.is_empty() { return none }
  Date.parse(cell) else fail BadRow { message: mistakes.bad_date(cell) }
}

fn known_team(league: League, name: Str) -> TeamId {
  league.find_team(name) else fail BadRow { message: mistakes.unknown_team(name) }
}
