// The command line and the files. Nothing else in the program uses a port.
import cli
import io
import system
import time { Date }
import zone
import ./league { League }
import ./league_file { Mistake }
import ./planner
import ./report
import ./season { Season }
import ./season_file

// Builds a league's season of home and away matches, and finds makeup dates for postponed ones.
data Options {
  today: Date?,  // take this as today's date, before which there are no makeups
  command: Command,
}

type Command =
  | make(league: cli.File, Make)  // build a season, and print it
  // print a saved season, and check it against the league
  | show(league: cli.File, season: cli.File)

data Make {
  save: cli.File?,  // save the season in this new file
  seed: Int = 1,    // another number gives another season
}

Options is cli.Cli { command as "COMMAND" }
Make is cli.Cli { save as "--save SEASON" }

// The command did nothing, for this reason.
type Refusal { message: Text }

data Outcome { output: Text, has_unresolved: Bool = false }

fn main() -> u8 {
  options = cli.read<Options>("fixtures") catch e { return cli.report(e) }
  outcome = run(options) catch e {
    io.print_error(match e {
      Refusal(refusal) => "fixtures: {refusal.message}"
      io.Error(failure) => "fixtures: {failure.unquoted()}"
    })

    return 2
  }

  io.with_stdout(add => add(outcome.output)) catch e {
    return io.report(3, "fixtures: the output is incomplete: {e}")
  }

  if outcome.has_unresolved { 1 } else { 0 }
}

fn run(options: Options) -> Outcome {
  today = options.today else local_date()
  match options.command {
    :make(league, choices) => printed(make(read_league(league), choices), today)
    :show(league, season) =>
      printed(decode_season(read_league(league), season, io.read(season.path())), today)
  }
}

fn local_date() -> Date {
  here = zone.local(system.time_zone()) catch e { fail Refusal { message: "{e}. Pass --today" } }
  here.to_local(Clock.now()).date
}

fn make(league: League, options: Make) -> Season {
  season = planner.plan(league, options.seed)
  if options.save is some(file) {
    io.save_new(file.path(), season_file.encode(season)) catch io.Error { reason: :exists, .. } {
      fail Refusal { message: "{file} already exists. Choose another name, or remove it first" }
    }
  }

  season
}

fn printed(season: Season, today: Date) -> Outcome {
  Outcome {
    output: report.whole_season(season, today),
    has_unresolved: report.has_unresolved(season),
  }
}

fn read_league(file: cli.File) -> League {
  text = io.read_text(file.path())
  league_file.parse(text) catch mistake { fail refusal_of(file, mistake) }
}

fn decode_season(league: League, file: cli.File, contents: [u8]) -> Season {
  text = contents.utf8() else fail io.error(file.path(), :not_utf8)
  season_file.decode(league, text) catch mistake { fail refusal_of(file, mistake) }
}

fn refusal_of(file: cli.File, mistake: Mistake) -> Refusal {
  place = mistake.line.map(line => ", line {line}") else ""
  Refusal { message: "{file}{place}: {mistake.message}" }
}
