// The leagues and seasons that the tests of several commands share. A whole file here ends with a
// newline, so that a test can add a line of its own.

// A day before every sample season, so that none of its dates has passed.
pub const preseason = "--today 2027-09-01"

pub const show_season = "show league season {preseason}"

pub const header = "round,date,home,away,status"

// Teams for a test that has its own dates.
pub const two_teams = "division: One\nteam: Ash at Mill Lane\nteam: Birch at The Rec"
pub const three_teams = "{two_teams}\nteam: Cedar at Hill Top"

// Ash and Cedar share a ground.
pub const two_divisions =
  "{two_teams}\ndivision: Two\nteam: Cedar at Mill Lane\nteam: Deal at Seaside"

// The derby leaves only one way to make this league's season.
pub const pair_league = """
  dates: 2027-09-04, 2027-09-11
  spare: 2027-09-18, 2027-09-25
  {two_teams}
  derby: Birch v Ash on 2027-09-04

  """

// What `make` saves for pair_league.
pub const pair_season = """
  {header}
  1,2027-09-04,Birch,Ash,
  2,2027-09-11,Ash,Birch,

  """

// Each week has one match and one bye, and there's one date to spare.
pub const trio_league = """
  dates: 2027-09-04 to 2027-10-09 weekly
  spare: 2027-10-16
  {three_teams}

  """

pub const trio_season = """
  {header}
  1,2027-09-04,Birch,Cedar,
  1,2027-09-04,Ash,,bye
  2,2027-09-11,Cedar,Ash,
  2,2027-09-11,Birch,,bye
  3,2027-09-18,Ash,Birch,
  3,2027-09-18,Cedar,,bye
  4,2027-09-25,Cedar,Birch,
  4,2027-09-25,Ash,,bye
  5,2027-10-02,Ash,Cedar,
  5,2027-10-02,Birch,,bye
  6,2027-10-09,Birch,Ash,
  6,2027-10-09,Cedar,,bye

  """

// This suits trio_season too, but Cedar shares Ash's ground, and Birch's is closed for a day.
pub const sharing_trio_league = """
  dates: 2027-09-04 to 2027-10-09 weekly
  spare: 2027-10-16, 2027-10-23
  {two_teams}
  team: Cedar at Mill Lane
  closed: The Rec on 2027-09-18

  """

// Ash and Deal share a ground.
pub const wet_league = """
  dates: 2027-09-04 to 2027-10-09 weekly
  spare: 2027-09-22, 2027-10-16, 2027-10-23
  {three_teams}
  division: Two
  team: Deal at Mill Lane
  team: Elm at The Green
  division: Three
  team: Fen at Fen Road
  team: Gorse at The Common
  derby: Fen v Gorse on 2027-09-18

  """

// Cedar v Ash is waiting. On 18 September there's a derby, and Deal v Elm clashes with Ash v Birch.
pub const wet_season = """
  {header}
  1,2027-09-04,Birch,Cedar,
  1,2027-09-04,Ash,,bye
  2,2027-09-11,Cedar,Ash,postponed
  2,2027-09-11,Birch,,bye
  1,2027-09-18,Fen,Gorse,
  3,2027-09-18,Ash,Birch,
  1,2027-09-18,Deal,Elm,
  3,2027-09-18,Cedar,,bye
  4,2027-09-25,Cedar,Birch,
  4,2027-09-25,Ash,,bye
  5,2027-10-02,Ash,Cedar,
  5,2027-10-02,Birch,,bye
  6,2027-10-09,Birch,Ash,
  2,2027-10-09,Elm,Deal,
  2,2027-10-09,Gorse,Fen,
  6,2027-10-09,Cedar,,bye

  """
