// The command line and the files. Nothing else in the program uses a port.
import cli
import io
import ./league { League }
import ./league_file { Mistake }
import ./planner
import ./report
import ./season { Season }
import ./season_file

// Builds a league's season of home and away matches, and finds makeup dates for postponed ones.
type Command =
  | make(league: cli.File, Make)  // build a season, and print it
  // print a saved season, and check it against the league
  | show(league: cli.File, season: cli.File)

data Make {
  save: cli.File?,  // save the season in this new file
  seed: Int = 1,    // another number gives another season
}

Command is cli.Cli
Make is cli.Cli { save as "--save SEASON" }

// The command did nothing, for this reason.
type Refusal { message: Text }

data Outcome { output: Text, has_unresolved: Bool = false }

fn main() -> u8 {
  command = cli.read<Command>("fixtures") catch e { return cli.report(e) }
  outcome = run(command) catch e {
    io.print_error(match e {
      Refusal(refusal) => "fixtures: {refusal.message}"
      io.Error(failure) => "fixtures: {failure.unquoted()}"
    })

    return 2
  }

  io.with_stdout(add => add(outcome.output)) catch e {
    return io.report(3, "fixtures: the output is incomplete: {e}")
  }

  if outcome.has_unresolved { 1 } else { 0 }
}

fn run(command: Command) -> Outcome {
  match command {
    :make(league, options) => make(read_league(league), options)
    :show(league, season) =>
      printed(decode_season(read_league(league), season, io.read(season.path())))
  }
}

fn make(league: League, options: Make) -> Outcome {
  season = planner.plan(league, options.seed)
  if options.save is some(file) {
    io.save_new(file.path(), season_file.encode(season)) catch io.Error { reason: :exists, .. } {
      fail Refusal { message: "{file} already exists. Choose another name, or remove it first" }
    }
  }

  printed(season)
}

fn printed(season: Season) -> Outcome {
  Outcome { output: report.whole_season(season), has_unresolved: report.has_unresolved(season) }
}

fn read_league(file: cli.File) -> League {
  text = io.read_text(file.path())
  league_file.parse(text) catch mistake { fail refusal_of(file, mistake) }
}

fn decode_season(league: League, file: cli.File, contents: [u8]) -> Season {
  text = contents.utf8() else fail io.error(file.path(), :not_utf8)
  season_file.decode(league, text) catch mistake { fail refusal_of(file, mistake) }
}

fn refusal_of(file: cli.File, mistake: Mistake) -> Refusal {
  place = mistake.line.map(line => ", line {line}") else ""
  Refusal { message: "{file}{place}: {mistake.message}" }
}
