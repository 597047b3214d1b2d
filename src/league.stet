// What the secretary enters: the teams, where they play, and when they can.
import time { Date }
import unicode

// Positions in a League's lists.
pub type TeamId = Size
pub type GroundId = Size
pub type DivisionId = Size

pub type RestDays = Int where 0 <= it <= 6

pub data Team { name: Text, division: DivisionId, ground: GroundId }

// One match of the season. The return match is another fixture, with the teams swapped.
pub data Fixture { home: TeamId, away: TeamId }

pub data League {
  divisions: List<Text> = [],
  grounds: List<Text> = [],
  teams: List<Team> = [],
  playing_dates: Set<Date> = Set(),
  spare_dates: Set<Date> = Set(),  // These are kept for makeups.
  blocked_dates: Set<Date> = Set(),
  rest: RestDays = 0,  // The clear days that a makeup needs from its teams' other matches.
  closures: Set<(GroundId, Date)> = Set(),
  absences: Set<(TeamId, Date)> = Set(),  // When each team is unavailable.
  derbies: Map<Fixture, Date> = Map(),
}

// Two spellings are one name if they have the same letters and digits, in any case. Accents count,
// but the dot of an i doesn't.
pub fn is_same_name(a: Str, b: Str) -> Bool { name_key(a) == name_key(b) }

pub fn has_letter_or_digit(name: Str) -> Bool { not name_key(name).is_empty() }

const dot_above: Char = '\u{307}'

fn name_key(name: Str) -> Text {
  var key = ""
  var letter: Char? = none  // What an accent would be on.
  for c in unicode.nfd(unicode.name_key(name)).chars {
    if unicode.is_default_ignorable(c) { continue }
    if unicode.category(c) is :nonspacing_mark | :spacing_mark {
      if letter is some(base) and (base, c) != ('i', dot_above) { key.push_char(c) }
    } else {
      letter = letter_or_digit(c)
      if letter is some(base) { key.push_char(base) }
    }
  }

  key
}

fn letter_or_digit(c: Char) -> Char? {
  is_number = unicode.category(c) is :decimal_number | :letter_number | :other_number
  match c {
    'ı' => 'i'
    '\u{2b9}'..='\u{2bd}' => none  // Unicode calls these letters, but they're typed as quotes.
    else => if is_number or unicode.is_letter(c) { c } else { none }
  }
}

pub fn League.find_team(self, name: Str) -> TeamId? {
  if @teams.find_where(team => team.name == name) is some(id) { return id }
  key = name_key(name)
  @teams.find_where(team => name_key(team.name) == key)
}

pub fn League.find_ground(self, name: Str) -> GroundId? {
  @grounds.find_where(ground => is_same_name(ground, name))
}

pub fn League.teams_in(self, division: DivisionId) -> List<TeamId> {
  claim every id: TeamId { result.has(id) == (@teams.get(id)?.division == division) }
  claim result.all_distinct(id => id)
  claim result.size == @teams.count(team => team.division == division)

  var members = List<TeamId>()
  for id, team in @teams {
    if team.division == division { members.push(id) }
  }

  members
}

pub spec fn League.has_every_division(self) -> Bool {
  every team in @teams { team.division < @divisions.size }
}

// Whether these are two different teams of one division.
pub fn League.has_fixture(self, fixture: Fixture) -> Bool {
  fixture.home < @teams.size
    and fixture.away < @teams.size
    and fixture.home != fixture.away
    and @teams[fixture.home].division == @teams[fixture.away].division
}

// Every match that a full season has, in league order: by the home team, and then the away team.
pub fn League.fixtures(self) -> List<Fixture> {
  claim every fixture: Fixture { result.has(fixture) == @has_fixture(fixture) }

  var fixtures = List<Fixture>()
  for home in 0..@teams.size {
    for away in 0..@teams.size {
      invariant every f: Fixture {
        fixtures.has(f)
          == (@has_fixture(f) and (f.home < home or (f.home == home and f.away < away)))
      }

      fixture = Fixture { home, away }
      if @has_fixture(fixture) { fixtures.push(fixture) }
    }
  }

  fixtures
}

pub fn League.ground_of(self, fixture: Fixture) -> GroundId { @teams[fixture.home].ground }

pub fn League.is_closed(self, ground: GroundId, date: Date) -> Bool {
  @closures.has((ground, date))
}

pub fn League.is_unavailable(self, team: TeamId, date: Date) -> Bool { @absences.has((team, date)) }

pub fn League.title(self, fixture: Fixture) -> Text {
  "{@teams[fixture.home].name} v {@teams[fixture.away].name}"
}

pub fn Fixture.return_match(self) -> Fixture { Fixture { home: @away, away: @home } }

pub fn Fixture.involves(self, team: TeamId) -> Bool { @home == team or @away == team }

pub fn Fixture.shares_team_with(self, other: Fixture) -> Bool {
  @involves(other.home) or @involves(other.away)
}
