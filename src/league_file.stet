// Reads the league file, whose format is in README.md.
import time { Date }
import unicode
import ./league { Fixture, League, RestDays, Team, TeamId, has_letter_or_digit, is_same_name }

// What's wrong with a file, and on which line if it's any one line's fault.
pub data Mistake { line: Int?, message: Text }

type BadLine { message: Text }

type Keyword = dates | spare | blocked | division | team | closed | derby | unavailable | rest

pub fn parse(text: Str) -> League {
  claim if succeeds { result.has_every_division() }

  var league = League {}, seen = Set<Keyword>()
  for index, raw_line in text.trim_prefix("\u{feff}").lines() {
    line = unicode.trim(without_comment(raw_line))
    if line.is_empty() { continue }
    add_line(edit league, edit seen, line.replace("\t", " ")) catch e {
      fail Mistake { line: index + 1, message: e.message }
    }
  }

  if what_is_lacking(league) is some(message) { fail Mistake { line: none, message } }
  league
}

// A # begins a comment, unless it's before a digit and not first on its line, as in Pitch #2.
fn without_comment(line: Str) -> Str {
  if unicode.trim(line).starts_with("#") { return "" }
  for at, byte in line.bytes {
    if byte == '#' and line.get(at + 1) is not some('0'..='9') { return line[..at] }
  }

  line
}

fn what_is_lacking(league: League) -> Text? {
  if league.playing_dates.is_empty() { return "there's no \"dates:\" line" }
  if league.divisions.is_empty() { return "there's no \"division:\" line" }
  for id, name in league.divisions {
    if league.teams_in(id).size < 2 { return "the division {name} needs at least two teams" }
  }

  none
}

fn add_line(edit league: League, edit seen: Set<Keyword>, line: Str) {
  claim if (old league).has_every_division() { league.has_every_division() }

  if line.chars.any(c => c.is_unsafe_to_print()) {
    fail BadLine { message: "the line has a control character in it" }
  }

  (word, rest) = line.cut(':')
  (some(keyword), some(untrimmed)) = (Keyword.from_name(word.trim().lower_ascii()), rest) else {
    keywords = Keyword.all.map(known => "{known.name}:").join(" ")
    fail BadLine { message: "a line has to begin with one of {keywords}" }
  }

  // Under a division's heading, such a line would seem to be about that division alone.
  if keyword is :dates | :spare | :blocked | :rest and not league.divisions.is_empty() {
    fail BadLine {
      message: "\"{keyword.name}:\" is for the whole league, so put it above the first division",
    }
  }

  is_repeat = not seen.add(keyword)
  if keyword is :rest and is_repeat { fail BadLine { message: "there's already a \"rest:\" line" } }

  value = unicode.trim(untrimmed)
  match keyword {
    :dates => league.playing_dates.extend(parse_dates(value))
    :spare => league.spare_dates.extend(parse_dates(value))
    :blocked => league.blocked_dates.extend(parse_dates(value))
    :rest => league.rest = parse_rest(value)
    :division => add_division(edit league, value)
    :team => add_team(edit league, value)
    :closed => add_closure(edit league, value)
    :derby => add_derby(edit league, value)
    :unavailable => add_absence(edit league, value)
  }
}

fn add_division(edit league: League, name: Str) {
  if name.is_empty() { fail expected("division: NAME") }
  check_name(name)
  if league.divisions.any(other => is_same_name(other, name)) {
    fail BadLine { message: "there's already a division called {name}" }
  }

  league.divisions.push(name)
}

fn add_team(edit league: League, value: Str) {
  (name, ground_name) = split_at_last(value, " at ") else fail expected("team: NAME at GROUND")
  if name.contains(" at ") {
    fail BadLine { message: "\"at\" is here twice, so write the one that's in a name as \"At\"" }
  }

  check_name(name)
  check_name(ground_name)
  division = Size.of(league.divisions.size - 1)
    else fail BadLine { message: "a team needs a \"division:\" line above it" }
  if league.find_team(name) is not none {
    fail BadLine { message: "there's already a team called {name}" }
  }

  ground = league.find_ground(ground_name) else league.grounds.size
  if ground == league.grounds.size { league.grounds.push(ground_name) }
  league.teams.push(Team { name, division, ground })
}

fn check_name(name: Str) {
  if not has_letter_or_digit(name) {
    fail BadLine { message: "\"{name}\" has no letter or digit, so it can't be a name" }
  }
}

fn add_closure(edit league: League, value: Str) {
  (name, dates) = split_at_last(value, " on ") else fail expected("closed: GROUND on DATES")
  ground = league.find_ground(name)
    else fail BadLine { message: "no team above this line plays at {name}" }
  for date in parse_dates(dates) { league.closures.add((ground, date)) }
}

fn add_absence(edit league: League, value: Str) {
  (name, dates) = split_at_last(value, " on ") else fail expected("unavailable: TEAM on DATES")
  team = known_team(league, name)
  for date in parse_dates(dates) { league.absences.add((team, date)) }
}

fn add_derby(edit league: League, value: Str) {
  form = "derby: HOME v AWAY on DATE"
  (teams, date) = split_at_last(value, " on ") else fail expected(form)
  (home, away) = split_at_last(teams, " v ") else fail expected(form)
  fixture = Fixture { home: known_team(league, home), away: known_team(league, away) }
  if not league.has_fixture(fixture) {
    fail BadLine { message: "a derby needs two different teams of one division" }
  }

  if league.derbies.has(fixture) {
    fail BadLine { message: "{league.title(fixture)} already has a derby date" }
  }

  league.derbies[fixture] = parse_date(date)
}

fn known_team(league: League, name: Str) -> TeamId {
  league.find_team(name) else fail BadLine { message: "no team above this line is called {name}" }
}

fn parse_rest(value: Str) -> RestDays {
  if value.parse_digits(10) is some(number) and RestDays.of(number) is some(days) { return days }
  fail expected("rest: N, where N is 0 to 6")
}

// Reads a list such as "2027-08-30, 2027-09-04 to 2027-12-18 weekly".
fn parse_dates(list: Str) -> List<Date> {
  var dates = List<Date>()
  for item in list.split(',') {
    match item.words().list() {
      [date] => dates.push(parse_date(date))
      [first, "to", last] => dates.append(parse_range(first, last))
      [first, "to", last, "weekly"] => {
        days = parse_range(first, last)
        for at in 0..days.size by 7 { dates.push(days[at]) }
      }
      else => fail expected("DATE, or DATE to DATE, or DATE to DATE weekly")
    }
  }

  dates
}

fn parse_range(first: Str, last: Str) -> List<Date> {
  (start, end) = (parse_date(first), parse_date(last))
  if end < start {
    fail BadLine { message: "{first} to {last} ends before it begins" }
  }

  start.through(end)
}

fn parse_date(text: Str) -> Date {
  Date.parse(text) else fail BadLine { message: "{text} isn't a real date in the form 2027-09-04" }
}

// It's the last separator that counts, since a name such as Walton on Thames may have one too.
fn split_at_last(text: Str, separator: Str) -> (Text, Text)? {
  var parts = text.split_text(separator).list()
  after = unicode.trim(try parts.pop())
  before: Text = unicode.trim(parts.join(separator))
  if before.is_empty() or after.is_empty() { return none }
  (before, after)
}

fn expected(form: Str) -> BadLine { BadLine { message: "expected {form}" } }
