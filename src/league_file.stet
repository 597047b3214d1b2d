// Reads the league file, whose format is in README.md.
import time { Date }
import unicode
import ./league { Fixture, League, RestDays, Team, TeamId, has_letter_or_digit, is_same_name }
import ./mistakes { Mistake }

type BadLine { message: Text }

type Keyword = dates | spare | blocked | division | team | closed | derby | unavailable | rest

// A line, cut at its colon.
data Entry { keyword: Keyword, value: Str }

// The first and last days of one item in a list of dates.
data Period { first: Date, last: Date }

// A period that's wholly more than this many days outside the season probably has the wrong year.
const margin_days = 60

// What has been read so far.
type Draft {
  league: League = League {},
  has_rest_line: Bool = false,
  line_number: Int = 0,
  periods_by_line: List<(Int, Period)> = [],  // All that were read, for `check_near_season`.
}

pub fn parse(text: Str) -> League {
  claim if succeeds { result.has_every_division() }

  var draft = Draft {}
  for index, raw_line in text.trim_prefix("\u{feff}").lines() {
    line = unicode.trim(without_comment(raw_line)).replace("\t", " ")
    if line.is_empty() { continue }
    draft.line_number = index + 1
    draft.add(parse_entry(line)) catch e {
      fail Mistake { line: draft.line_number, message: e.message }
    }
  }

  if what_is_lacking(draft.league) is some(message) { fail Mistake { line: none, message } }
  check_near_season(draft.league, draft.periods_by_line)
  draft.league
}

// This has to wait for the whole file, since a blocked: line may be above the season's dates.
fn check_near_season(league: League, periods_by_line: [(Int, Period)]) {
  dates = league.playing_dates.keys() + league.spare_dates.keys()
  (some(first), some(last)) = (dates.min(), dates.max()) else panic("a league has playing dates")
  season = Period { first, last }
  for (line, period) in periods_by_line {
    if period.days_from(season) > margin_days {
      reason = "is more than {margin_days} days outside the season, which is {season.text()}"
      fail Mistake { line, message: "{period.text()} {reason}" }
    }
  }
}

// The days from the end of one to the start of the other. It's 0 or less if they overlap.
fn Period.days_from(self, other: Period) -> Int {
  max(time.days_between(@last, other.first), time.days_between(other.last, @first))
}

fn Period.text(self) -> Text {
  if @first == @last { "{@first}" } else { "{@first} to {@last}" }
}

// A # begins a comment, unless it's before a digit and not first on its line, as in Pitch #2.
fn without_comment(line: Str) -> Str {
  if unicode.trim(line).starts_with("#") { return "" }
  for at, byte in line.bytes {
    if byte == '#' and line.get(at + 1) is not some('0'..='9') { return line[..at] }
  }

  line
}

fn what_is_lacking(league: League) -> Text? {
  if league.playing_dates.is_empty() { return "there's no \"dates:\" line" }
  if league.divisions.is_empty() { return "there's no \"division:\" line" }
  for id, name in league.divisions {
    if league.teams_in(id).size < 2 { return "the division {name} needs at least two teams" }
  }

  none
}

fn parse_entry(line: Str) -> Entry {
  if line.chars.any(c => c.is_unsafe_to_print()) {
    fail BadLine { message: "the line has a control character in it" }
  }

  (word, after_colon) = line.cut(':')
  (some(keyword), some(value)) = (Keyword.from_name(word.trim().lower_ascii()), after_colon) else {
    keywords = Keyword.all.map(known => "{known.name}:").join(" ")
    fail BadLine { message: "a line has to begin with one of {keywords}" }
  }

  Entry { keyword, value: unicode.trim(value) }
}

fn Draft.add(edit self, entry: Entry) {
  claim if (old self).league.has_every_division() { @league.has_every_division() }

  check_position(@league, entry.keyword)
  value = entry.value
  match entry.keyword {
    :dates => @league.playing_dates.extend(@read_dates(value))
    :spare => @league.spare_dates.extend(@read_dates(value))
    :blocked => @league.blocked_dates.extend(@read_dates(value))
    :rest => @set_rest(value)
    :division => add_division(edit @league, value)
    :team => add_team(edit @league, value)
    :closed => @add_closure(value)
    :derby => @add_derby(value)
    :unavailable => @add_absence(value)
  }
}

// Under a division's heading, a line for the whole league would seem to be about that one alone.
fn check_position(league: League, keyword: Keyword) {
  if keyword is :dates | :spare | :blocked | :rest and not league.divisions.is_empty() {
    fail BadLine {
      message: "\"{keyword.name}:\" is for the whole league, so put it above the first division",
    }
  }
}

fn Draft.set_rest(edit self, value: Str) {
  if @has_rest_line { fail BadLine { message: "there's already a \"rest:\" line" } }
  @has_rest_line = true
  @league.rest = parse_rest(value)
}

fn add_division(edit league: League, name: Str) {
  if name.is_empty() { fail expected("division: NAME") }
  check_name(name)
  if league.divisions.any(other => is_same_name(other, name)) {
    fail BadLine { message: "there's already a division called {name}" }
  }

  league.divisions.push(name)
}

fn add_team(edit league: League, value: Str) {
  (name, ground_name) = split_at_last(value, " at ") else fail expected("team: NAME at GROUND")
  if name.contains(" at ") {
    fail BadLine { message: "\"at\" is here twice, so write the one that's in a name as \"At\"" }
  }

  check_name(name)
  check_name(ground_name)
  division = Size.of(league.divisions.size - 1)
    else fail BadLine { message: "a team needs a \"division:\" line above it" }
  if league.find_team(name) is not none {
    fail BadLine { message: "there's already a team called {name}" }
  }

  ground = league.find_ground(ground_name) else league.grounds.size
  if ground == league.grounds.size { league.grounds.push(ground_name) }
  league.teams.push(Team { name, division, ground })
}

fn check_name(name: Str) {
  if not has_letter_or_digit(name) {
    fail BadLine { message: "\"{name}\" has no letter or digit, so it can't be a name" }
  }
}

fn Draft.add_closure(edit self, value: Str) {
  (name, dates) = split_at_last(value, " on ") else fail expected("closed: GROUND on DATES")
  ground = @league.find_ground(name)
    else fail BadLine { message: "no team above this line plays at {name}" }
  for date in @read_dates(dates) { @league.closures.add((ground, date)) }
}

fn Draft.add_absence(edit self, value: Str) {
  (name, dates) = split_at_last(value, " on ") else fail expected("unavailable: TEAM on DATES")
  team = known_team(@league, name)
  for date in @read_dates(dates) { @league.absences.add((team, date)) }
}

fn Draft.add_derby(edit self, value: Str) {
  form = "derby: HOME v AWAY on DATE"
  (teams, date) = split_at_last(value, " on ") else fail expected(form)
  (home, away) = split_at_last(teams, " v ") else fail expected(form)
  fixture = Fixture { home: known_team(@league, home), away: known_team(@league, away) }
  if not @league.has_fixture(fixture) {
    fail BadLine { message: "a derby needs two different teams of one division" }
  }

  if @league.derbies.has(fixture) {
    fail BadLine { message: "{@league.title(fixture)} already has a derby date" }
  }

  day = parse_date(date)
  @note_period(day, day)
  @league.derbies[fixture] = day
}

fn known_team(league: League, name: Str) -> TeamId {
  league.find_team(name) else fail BadLine { message: "no team above this line is called {name}" }
}

fn parse_rest(value: Str) -> RestDays {
  if value.parse_digits(10) is some(number) and RestDays.of(number) is some(days) { return days }
  fail expected("rest: N, where N is 0 to 6")
}

// Reads a list such as "2027-08-30, 2027-09-04 to 2027-12-18 weekly".
fn Draft.read_dates(edit self, list: Str) -> List<Date> {
  var dates = List<Date>()
  for item in list.split(',') {
    days = parse_item(item)
    @note_period(days[0], days[days.size - 1])
    dates.append(days)
  }

  dates
}

fn Draft.note_period(edit self, first: Date, last: Date) {
  @periods_by_line.push((@line_number, Period { first, last }))
}

// There's at least one day, and they're in order.
fn parse_item(item: Str) -> List<Date> {
  match item.words().list() {
    [date] => [parse_date(date)]
    [first, "to", last] => parse_range(first, last)
    [first, "to", last, "weekly"] => parse_range(first, last).chunks(7).map(week => week[0])
    else => fail expected("DATE, or DATE to DATE, or DATE to DATE weekly")
  }
}

fn parse_range(first: Str, last: Str) -> List<Date> {
  (start, end) = (parse_date(first), parse_date(last))
  if end < start {
    fail BadLine { message: "{first} to {last} ends before it begins" }
  }

  start.through(end)
}

fn parse_date(text: Str) -> Date {
  Date.parse(text) else fail BadLine { message: mistakes.bad_date(text) }
}

// It's the last separator that counts, since a name such as Walton on Thames may have one too.
fn split_at_last(text: Str, separator: Str) -> (Text, Text)? {
  var parts = text.split_text(separator).list()
  after = unicode.trim(try parts.pop())
  before: Text = unicode.trim(parts.join(separator))
  if before.is_empty() or after.is_empty() { return none }
  (before, after)
}

fn expected(form: Str) -> BadLine { BadLine { message: "expected {form}" } }
