// The command line and the files. Nothing else in the program uses a port.
import cli
import io
import system
import time { Date }
import zone
import ./league { Fixture, League, TeamId }
import ./league_file { Mistake }
import ./makeup { Objection }
import ./planner
import ./report
import ./season { Season }
import ./season_file

// Whatever is printed or saved is a season of the league that was read from the league file.
claim before report.whole_season(season, _) {
  last league_file.parse returned league and identical(season.league, league)
}

claim before report.problem(season, _, _) {
  last league_file.parse returned league and identical(season.league, league)
}

claim before season_file.encode(season) {
  last league_file.parse returned league and identical(season.league, league)
}

// A season that was read from a file is saved with no change but to the match that was named.
claim before season_file.encode(season) {
  not season_file.decode called
    or (last season_file.decode returned saved
      and last find_fixture returned named
      and season.differs_only_in(saved, named))
}

claim never uses files except [files.read, make, change_match]

// Builds a league's season of home and away matches, and finds makeup dates for postponed ones.
data Options {
  today: Date?,  // take this as today's date, before which there are no makeups
  command: Command,
}

type Command =
  | make(league: cli.File, Make)              // build a season, and print it
  | show(league: cli.File, season: cli.File)  // print a saved season, and any clashes
  // call a match off, and list its makeup dates
  | postpone(league: cli.File, season: cli.File, home: Text, away: Text)
  // give a date to a match that has none
  | rebook(league: cli.File, season: cli.File, home: Text, away: Text, date: Date)

data Make {
  save: cli.File?,  // save the season in this new file
  seed: Int = 1,    // another number gives another season
}

Options is cli.Cli { command as "COMMAND" }
Make is cli.Cli { save as "--save SEASON" }

// The command did nothing, for this reason.
type Refusal { message: Text }

data Outcome { output: Text, has_unresolved: Bool = false }

fn main() -> u8 {
  // Unless it's lost, the outcome is printed whole, and decides the exit code.
  claim if result != 3 {
    every run(_) returned done {
      io.printed() == done.output and result == Int(done.has_unresolved)
    }
  }

  // A command that was refused, or couldn't read or save a file, never passes for one that worked.
  claim if run failed _ { result == 2 }

  options = cli.read<Options>("fixtures") catch e { return cli.report(e) }
  outcome = run(options) catch e {
    io.print_error(match e {
      Refusal(refusal) => "fixtures: {refusal.message}"
      io.Error(failure) => "fixtures: {failure.unquoted()}"
    })

    return 2
  }

  io.with_stdout(add => add(outcome.output)) catch e {
    return io.report(3, "fixtures: the output is incomplete: {e}")
  }

  if outcome.has_unresolved { 1 } else { 0 }
}

fn run(options: Options) -> Outcome {
  // `make` and `show` give the whole report, and say whether that season has anything unresolved.
  claim if succeeds and options.command is :make(_, _) | :show(_, _) {
    any report.whole_season(season, _) returned text {
      result.output == text and result.has_unresolved == not report.is_settled(season)
    }
  } else {
    fails or not result.has_unresolved
  }

  today = options.today else local_date()
  match options.command {
    :make(league, choices) => printed(make(read_league(league), choices), today)
    :show(league, season) =>
      printed(decode_season(read_league(league), season, io.read(season.path())), today)
    :postpone(league, file, home, away) => {
      (season, fixture) = change_match(
        read_league(league),
        file,
        home,
        away,
        (edit saved, chosen) => makeup.postpone(edit saved, chosen),
      )
      Outcome { output: report.problem(season, fixture, today) }
    }
    :rebook(league, file, home, away, date) => {
      (season, fixture) = change_match(
        read_league(league),
        file,
        home,
        away,
        (edit saved, chosen) => makeup.rebook(edit saved, chosen, date, today),
      )
      Outcome { output: "{season.league.title(fixture)} is now on {report.date_text(date)}.\n" }
    }
  }
}

fn local_date() -> Date {
  here = zone.local(system.time_zone()) catch e { fail Refusal { message: "{e}. Pass --today" } }
  here.to_local(Clock.now()).date
}

fn make(league: League, options: Make) -> Season {
  proved require league.has_every_division()

  // The season that's saved is the one that's printed.
  claim if succeeds {
    every season_file.encode(saved) returned _ { identical(saved, result) }
  }

  season = planner.plan(league, options.seed)
  if options.save is some(file) {
    io.save_new(file.path(), season_file.encode(season)) catch io.Error { reason: :exists, .. } {
      fail Refusal { message: "{file} already exists. Choose another name, or remove it first" }
    }
  }

  season
}

// Every change to a saved season goes through here, so that two at once take turns.
fn change_match(
  league: League,
  file: cli.File,
  home: Str,
  away: Str,
  change: pure fn(edit Season, Fixture) fails Objection uses nothing,
) -> (Season, Fixture) {
  fixture = find_fixture(league, home, away)
  var season = Season(league)
  io.update(file.path(), contents => {
    season = decode_season(league, file, contents else fail io.error(file.path(), :missing))
    change(edit season, fixture) catch objection {
      fail Refusal { message: report.objection_text(league, fixture, objection) }
    }

    season_file.encode(season).into_bytes()
  })

  (season, fixture)
}

fn find_fixture(league: League, home: Str, away: Str) -> Fixture {
  fixture = Fixture { home: find_team(league, home), away: find_team(league, away) }
  if not league.has_fixture(fixture) {
    fail Refusal { message: "{league.title(fixture)} isn't a league match" }
  }

  fixture
}

fn find_team(league: League, name: Str) -> TeamId {
  league.find_team(name) else fail Refusal { message: "the league has no team called \"{name}\"" }
}

fn printed(season: Season, today: Date) -> Outcome {
  Outcome {
    output: report.whole_season(season, today),
    has_unresolved: report.has_unresolved(season),
  }
}

fn read_league(file: cli.File) -> League {
  text = io.read_text(file.path())
  league_file.parse(text) catch mistake { fail refusal_of(file, mistake) }
}

fn decode_season(league: League, file: cli.File, contents: [u8]) -> Season {
  text = contents.utf8() else fail io.error(file.path(), :not_utf8)
  season_file.decode(league, text) catch mistake { fail refusal_of(file, mistake) }
}

fn refusal_of(file: cli.File, mistake: Mistake) -> Refusal {
  place = mistake.line.map(line => ", line {line}") else ""
  Refusal { message: "{file}{place}: {mistake.message}" }
}
