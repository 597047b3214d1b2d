// What can be wrong with what the secretary typed, where more than one module has to say it.
import ./league { Fixture, League }

// What's wrong with a file, and on which line if it's any one line's fault.
pub data Mistake { line: Int?, message: Text }

pub fn bad_date(text: Str) -> Text { "{text} isn't a real date in the form 2027-09-04" }

pub fn unknown_team(name: Str) -> Text { "the league has no team called \"{name}\"" }

pub fn not_a_match(league: League, fixture: Fixture) -> Text {
  "{league.title(fixture)} isn't a league match"
}
