import random
import ./helpers { Sketch, day, week }

const sample = """
  # A comment
  dates: 2027-09-04 to 2027-09-20 weekly, 2027-08-30
  spare: 2027-10-02
  blocked: 2027-09-10 to 2027-09-12

  division: One
  team: Walton on Thames at Pitch #2
  team: Stow at Stow on the Wold
  Division: Two
  team: Walton Reserves at pitch  #2
  team: Élan at The Rec
  closed: Stow on the Wold on 2027-09-04
  derby: stow v Walton on Thames on 2027-09-18
  """

test "reads every kind of line" {
  league = parse(sample)
  expect league.divisions == ["One", "Two"]
  expect league.grounds == ["Pitch #2", "Stow on the Wold", "The Rec"]
  expect league.teams[2] == Team { name: "Walton Reserves", division: 1, ground: 0 }
  expect "{league.playing_dates.keys()}" == "[2027-09-04, 2027-09-11, 2027-09-18, 2027-08-30]"
  expect league.spare_dates.keys() == [day("2027-10-02")]
  expect "{league.blocked_dates.keys()}" == "[2027-09-10, 2027-09-11, 2027-09-12]"
  expect league.closures.keys() == [(1, day("2027-09-04"))]
  expect league.derbies.get(Fixture { home: 1, away: 0 }) == day("2027-09-18")
  expect league.fixtures().map(f => "{f.home}{f.away}") == ["01", "10", "23", "32"]
}

test "every date, ground, closure, absence and derby that's written is read" (sketch: Sketch) {
  league = sketch.league()
  var text = ""
  for date in league.playing_dates { text += "dates: {date}\n" }
  for date in league.spare_dates { text += "spare: {date}\n" }
  for date in league.blocked_dates { text += "blocked: {date}\n" }
  for division, name in league.divisions {
    text += "division: {name}\n"
    for team in league.teams {
      if team.division == division {
        text += "team: {team.name} at {league.grounds[team.ground]}\n"
      }
    }
  }

  for (ground, date) in league.closures { text += "closed: {league.grounds[ground]} on {date}\n" }
  for (team, date) in league.absences { text += "unavailable: T{team} on {date}\n" }
  for derby, date in league.derbies { text += "derby: T{derby.home} v T{derby.away} on {date}\n" }

  parsed = parse(text)
  expect parsed == league
  expect parsed.derbies.keys() == league.derbies.keys()  // Their order decides which one wins.
}

test "a team may have several unavailable: lines" {
  league = parse("""
    {sample}
    unavailable: walton on thames on 2027-09-04 to 2027-09-11 weekly
    Unavailable: Walton on Thames on 2027-09-11, 2027-10-02 # on tour
    """)
  expect "{league.absences.keys()}" == "[(0, 2027-09-04), (0, 2027-09-11), (0, 2027-10-02)]"
}

test "the rest is 0 to 6 days, and 0 unless it's given" {
  days = each(0..=6)
  expect parse("Rest: {days} # clear days\n{sample}").rest == days
  expect parse(sample).rest == 0
}

test "any other rest is refused at its line" {
  value = each("", "7", "-1", "-0", "+2", "1.5", "two", "2 days", "1, 2", "99999999999999999999")
  expect mistake_in("\nrest: {value}\n{sample}")
    == Mistake { line: 2, message: "expected rest: N, where N is 0 to 6" }
}

test "a second rest: line is refused, even if it changes nothing" {
  expect mistake_in("rest: {each(0, 2)}\nrest: {each(0, 2)}\n{sample}")
    == Mistake { line: 2, message: "there's already a \"rest:\" line" }
}

test "a file saved on Windows reads the same" {
  expect parse("\u{feff}" + sample.replace("\n", "\r\n")) == parse(sample)
}

test "names ignore case and spacing" {
  league = parse(sample)
  expect league.find_team("éLAN") == 3
  expect league.find_ground("the\u{a0}rec") == 2
  expect league.find_team("Walton") is none
}

test "a mistake is reported with its line" {
  (line, message) = each(
    (
      "teem: A at B",
      "a line has to begin with one of dates: spare: blocked: division: team: closed: derby: unavailable: rest:",
    ),
    ("dates: 2027-09-04", "\"dates:\" is for the whole league, so put it above the first division"),
    ("rest: 1", "\"rest:\" is for the whole league, so put it above the first division"),
    ("division:", "expected division: NAME"),
    ("division: ONE", "there's already a division called ONE"),
    ("team: Ash", "expected team: NAME at GROUND"),
    (
      "team: Ash at Park at Ash",
      "\"at\" is here twice, so write the one that's in a name as \"At\"",
    ),
    ("team: STOW at Home", "there's already a team called STOW"),
    ("team: A\u{1b} at B", "the line has a control character in it"),
    ("closed: Nowhere on 2027-09-04", "no team above this line plays at Nowhere"),
    ("closed: The Rec on 2027-02-29", "2027-02-29 isn't a real date in the form 2027-09-04"),
    (
      "closed: The Rec on 2027-09-04 to 2027-01-01",
      "2027-09-04 to 2027-01-01 ends before it begins",
    ),
    ("closed: The Rec on 2027-09-04,", "expected DATE, or DATE to DATE, or DATE to DATE weekly"),
    ("unavailable: Stow", "expected unavailable: TEAM on DATES"),
    ("unavailable: Ash on 2027-09-04\nteam: Ash at Park", "no team above this line is called Ash"),
    ("unavailable: Stow on Sunday", "Sunday isn't a real date in the form 2027-09-04"),
    ("derby: Stow v Ash on 2027-09-04", "no team above this line is called Ash"),
    ("derby: Stow v Stow on 2027-09-04", "a derby needs two different teams of one division"),
    ("derby: Stow v Élan on 2027-09-04", "a derby needs two different teams of one division"),
    (
      "derby: Stow v Walton on Thames on 2027-09-04",
      "Stow v Walton on Thames already has a derby date",
    ),
  )
  expect mistake_in("{sample}\n{line}") == Mistake { line: 14, message }
}

// The season is days 0 to 40. Most of these are within a week of where its margins end.
fn drawn_day(edit rng: random.Rng) -> Int {
  if rng.chance(0.2) { return rng.below(840) - 400 }
  (if rng.chance(0.5) { -60 } else { 100 }) + rng.below(15) - 7
}

fn date_of(number: Int) -> Date { week(0).plus_days(number) else panic("a test has a bad day") }

test "a line is refused just when one of its days or periods is wholly outside the margins" (
  seed: u16,
) {
  var rng = random.new(seed), items = List<Text>(), is_far = false
  start = each("blocked:", "closed: Rec on", "unavailable: Ash on", "derby: Ash v Birch on")
  is_derby = start.starts_with("derby")
  for _ in 0..if is_derby { 1 } else { 1 + rng.below(3) } {
    (a, b) = (drawn_day(edit rng), drawn_day(edit rng))
    (first, last) = (min(a, b), max(a, b))
    var days = List.filled_by(last - first + 1, at => first + at)
    match if is_derby { 0 } else { rng.below(3) } {
      0 => {
        items.push("{date_of(a)}")
        days = [a]
      }
      1 => items.push("{date_of(first)} to {date_of(last)}")
      else => {
        items.push("{date_of(first)} to {date_of(last)} weekly")
        days.retain(number => (number - first) % 7 == 0)
      }
    }

    if not days.any(number => -60 <= number <= 100) { is_far = true }
  }

  // Either kind of date may open or end the season, even from below a blocked: line.
  var ends = [0, 15, 25, 40]
  rng.shuffle(edit ends)
  var lines: List<Text> = [
    "dates: {date_of(ends[0])}, {date_of(ends[1])}",
    "spare: {date_of(ends[2])}",
    "dates: {date_of(ends[3])}",
    "division: One",
    "team: Ash at Rec",
    "team: Birch at Rec",
  ]
  at = if start == "blocked:" { rng.below(4) } else { lines.size }
  lines.insert(at, "{start} {items.join(", ")}")
  mistake = mistake_in(lines.join("\n"))
  expect (mistake is not none) == is_far
  if mistake is some(found) {
    expect found.line == at + 1 and found.message.contains("outside the season")
  }
}

test "the margins may run past the ends of the calendar" {
  expect mistake_in("dates: 0000-01-02, 9999-12-30\nblocked: 0000-01-01, 9999-12-31\n{sample}")
    is none
}

test "a league needs dates, a division, and two teams in each" {
  expect mistake_in("")?.message == "there's no \"dates:\" line"
  expect mistake_in("dates: 2027-09-04")?.message == "there's no \"division:\" line"
  expect mistake_in("{sample}\ndivision: Three\nteam: A at B")?.message
    == "the division Three needs at least two teams"
}

test "a damaged file is read or refused, without a panic" (position: u16, new_byte: u8?) {
  var damaged = copy sample.bytes
  at = Int(position) % damaged.size
  if new_byte is some(byte) { damaged[at] = byte } else { damaged.truncate(at) }
  _ = mistake_in(damaged.utf8_lossy())
}

fn mistake_in(text: Str) -> Mistake? {
  _ = parse(text) catch e { return e }
  none
}

// Each row has the ways to type one letter or digit.
const spellings: List<List<Text>> = [
  ["a", "A"],
  ["b", "B"],
  ["e", "E"],
  ["é", "É", "e\u{301}", "E\u{200d}\u{301}"],
  ["ė", "Ė", "e\u{307}"],
  ["i", "I", "ı", "İ", "i\u{307}", "I\u{307}"],
  ["í", "Í", "ı\u{301}", "İ\u{301}"],
  ["ị", "Ị", "İ\u{323}"],
  ["ß", "ss", "SS", "ẞ"],
  ["σ", "ς", "Σ"],
  ["й", "Й"],
  ["и", "И"],
  ["क"],
  ["का"],
  ["कु"],
  ["東"],
  ["1", "1\u{fe0f}\u{20e3}"],
  ["2"],
  ["٣"],
  ["ⅳ", "Ⅳ"],
  ["½"],
]

// Apostrophes that Unicode calls letters, spaces, and characters that can't be seen.
const odd_marks =
  "\u{2bb}\u{2bc} \u{a0}\u{2009}\u{202f}\u{200b}\u{200d}\u{ad}\u{2060}\u{feff}\u{3164}"

// Any punctuation or symbol may be drawn, but for the # that would begin a comment.
fn marks(edit rng: random.Rng) -> Text {
  var text = ""
  while rng.chance(0.6) {
    drawn = Char.of(u32(rng.below(if rng.chance(0.5) { 0x100 } else { 0x3100 })))
    if drawn is some(c) and c != '#' and unicode.is_punctuation_or_symbol(c) {
      text.push_char(c)
    } else {
      text.push_char(odd_marks.char_list()[rng.below(odd_marks.char_count())])
    }
  }

  text
}

// One way to type a name, which is given as rows of `spellings`.
fn typed(name: [Int], edit rng: random.Rng) -> Text {
  var text = marks(edit rng)
  for row in name {
    text += spellings[row][rng.below(spellings[row].size)]
    text += marks(edit rng)
  }

  text
}

test "two spellings are one name just when they have the same letters and digits" (
  letters: List<u8>,
  seed: u16,
) {
  var rng = random.new(seed)
  start: List<Int> = letters.map(letter => Int(letter) % spellings.size)
  for one in 0..spellings.size {
    other = rng.below(spellings.size)
    (first, second) = (typed(start + [one], edit rng), typed(start + [one], edit rng))
    third = typed(start + [other], edit rng)
    text = """
      dates: 2027-09-04
      division: {first}
      team: {first} at {first}
      team: Y at {second}
      team: Z at {third}
      """
    league = parse(text)
    expect league.grounds[0] == unicode.trim(first)
    expect league.teams[1].ground == 0 and (league.teams[2].ground == 0) == (one == other)
    expect league.find_team(second) == 0 and (league.find_team(third) == 0) == (one == other)
    expect mistake_in("{text}\ndivision: {second}")?.line == 6
    expect mistake_in("{text}\nteam: {second} at Y")?.line == 6
  }
}

test "a name with no letter or digit is refused at its line" (seed: u16) {
  var rng = random.new(seed)
  name = unicode.trim(marks(edit rng) + each("?", "\u{301}") + marks(edit rng))
  line = each("division: {name}", "team: {name} at The Rec", "team: Ash at {name}")
  expect mistake_in("{sample}\n{line}")
    == Mistake { line: 14, message: "\"{name}\" has no letter or digit, so it can't be a name" }
}

// A comment may hold anything but the end of a line, even what would mean something outside it.
const note_words: List<Text> = [
  "#",
  "#2",
  "7",
  " ",
  "\t",
  "\u{1b}",
  " at Hill Top",
  " on 2027-09-11",
  ", 2027-10-09",
  ":",
  "é",
]

// What may stand between a line and its comment's words. None of these has a digit after the #.
const note_openings: List<Text> = ["# ", " # ", "\t#x", "\u{a0}#\u{663}", "## ", " #-"]

test "comments change neither the league that's read nor the mistake that's reported" (seed: u16) {
  var rng = random.new(seed)
  last_line = each("", "team: Fir #1 at Pitch #10", "team: Fir", "closed: The Rec on", "Fir")
  var plain = "", noted = ""
  for line in "{sample}\n{last_line}".split('\n') {
    plain += "{line}\n"
    noted += line
    match rng.below(4) {
      0 => {}
      1 => noted += "#"
      else => {
        noted += note_openings[rng.below(note_openings.size)]
        for _ in 0..rng.below(4) { noted += note_words[rng.below(note_words.size)] }
      }
    }

    noted += if rng.chance(0.5) { "\n" } else { "\r\n" }
  }

  expect mistake_in(noted) == mistake_in(plain)
  if mistake_in(plain) is none { expect parse(noted) == parse(plain) }
}

test "a # before a digit is part of a name, unless it begins the line" {
  digit = each(0..10)
  league = parse("""
    {sample}
    #{digit} team: Gorse at The Common
     \t#{digit} team: Holt at School Field
    team: #{digit} Fir at Field #{digit}#{digit}b # muddy #{digit}
    """)
  expect league.teams[4..] == [Team { name: "#{digit} Fir", division: 1, ground: 3 }]
  expect league.grounds[3] == "Field #{digit}#{digit}b"
}
