// What the secretary enters: the teams, where they play, and when they can.
import time { Date }
import unicode

// Positions in a League's lists.
pub type TeamId = Size
pub type GroundId = Size
pub type DivisionId = Size

pub type RestDays = Int where 0 <= it <= 6

pub data Team { name: Text, division: DivisionId, ground: GroundId }

// One match of the season. The return match is another fixture, with the teams swapped.
pub data Fixture { home: TeamId, away: TeamId }

pub data League {
  divisions: List<Text> = [],
  grounds: List<Text> = [],
  teams: List<Team> = [],
  playing_dates: Set<Date> = Set(),
  spare_dates: Set<Date> = Set(),  // These are kept for makeups.
  blocked_dates: Set<Date> = Set(),
  rest: RestDays = 0,  // The clear days that a makeup needs from its teams' other matches.
  closures: Set<(GroundId, Date)> = Set(),
  absences: Set<(TeamId, Date)> = Set(),  // When each team is unavailable.
  derbies: Map<Fixture, Date> = Map(),
}

// Two spellings are one name if they differ only in case, spacing, the style of a quote or a dash,
// or characters that can't be seen.
pub fn is_same_name(a: Str, b: Str) -> Bool { name_key(a) == name_key(b) }

fn name_key(name: Str) -> Text {
  var plain = ""
  for c in name.chars {
    if not unicode.is_default_ignorable(c) { plain.push_char(plain_form(c)) }
  }

  unicode.name_key(plain.words().list().join(" "))
}

// Word processors and phones put these in place of what was typed.
fn plain_form(c: Char) -> Char {
  match c {
    '\u{2018}' | '\u{2019}' | '\u{2bc}' | '\u{b4}' | '`' => '\''
    '\u{201c}' | '\u{201d}' => '"'
    '\u{2010}'..='\u{2015}' | '\u{2212}' => '-'
    else => if c.is_space() { ' ' } else { c }
  }
}

pub fn League.find_team(self, name: Str) -> TeamId? {
  @teams.find_where(team => team.name == name)
    else @teams.find_where(team => is_same_name(team.name, name))
}

pub fn League.find_ground(self, name: Str) -> GroundId? {
  @grounds.find_where(ground => is_same_name(ground, name))
}

pub fn League.teams_in(self, division: DivisionId) -> List<TeamId> {
  claim every id: TeamId { result.has(id) == (@teams.get(id)?.division == division) }
  claim result.all_distinct(id => id)
  claim result.size == @teams.count(team => team.division == division)

  var members = List<TeamId>()
  for id, team in @teams {
    if team.division == division { members.push(id) }
  }

  members
}

pub spec fn League.has_every_division(self) -> Bool {
  every team in @teams { team.division < @divisions.size }
}

// Whether these are two different teams of one division.
pub fn League.has_fixture(self, fixture: Fixture) -> Bool {
  fixture.home < @teams.size
    and fixture.away < @teams.size
    and fixture.home != fixture.away
    and @teams[fixture.home].division == @teams[fixture.away].division
}

// Every match that a full season has, in league order: by the home team, and then the away team.
pub fn League.fixtures(self) -> List<Fixture> {
  claim every fixture: Fixture { result.has(fixture) == @has_fixture(fixture) }

  var fixtures = List<Fixture>()
  for home in 0..@teams.size {
    for away in 0..@teams.size {
      invariant every f: Fixture {
        fixtures.has(f)
          == (@has_fixture(f) and (f.home < home or (f.home == home and f.away < away)))
      }

      fixture = Fixture { home, away }
      if @has_fixture(fixture) { fixtures.push(fixture) }
    }
  }

  fixtures
}

pub fn League.ground_of(self, fixture: Fixture) -> GroundId { @teams[fixture.home].ground }

pub fn League.is_closed(self, ground: GroundId, date: Date) -> Bool {
  @closures.has((ground, date))
}

pub fn League.is_unavailable(self, team: TeamId, date: Date) -> Bool { @absences.has((team, date)) }

pub fn League.title(self, fixture: Fixture) -> Text {
  "{@teams[fixture.home].name} v {@teams[fixture.away].name}"
}

pub fn Fixture.return_match(self) -> Fixture { Fixture { home: @away, away: @home } }

pub fn Fixture.involves(self, team: TeamId) -> Bool { @home == team or @away == team }

pub fn Fixture.shares_team_with(self, other: Fixture) -> Bool {
  @involves(other.home) or @involves(other.away)
}
