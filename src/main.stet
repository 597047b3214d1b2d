// The command line and the files. Nothing else in the program uses a port.
import cli
import io
import ./league { League }
import ./league_file { Mistake }
import ./planner
import ./report
import ./season { Season }

// Builds a league's season of home and away matches, and finds makeup dates for postponed ones.
type Command =
  | make(league: cli.File, Make)  // build a season, and print it

data Make {
  seed: Int = 1,  // another number gives another season
}

Command is cli.Cli
Make is cli.Cli

// The command did nothing, for this reason.
type Refusal { message: Text }

data Outcome { output: Text, has_unresolved: Bool = false }

fn main() -> u8 {
  command = cli.read<Command>("fixtures") catch e { return cli.report(e) }
  outcome = run(command) catch e {
    io.print_error(match e {
      Refusal(refusal) => "fixtures: {refusal.message}"
      io.Error(failure) => "fixtures: {failure.unquoted()}"
    })

    return 2
  }

  io.with_stdout(add => add(outcome.output)) catch e {
    return io.report(3, "fixtures: the output is incomplete: {e}")
  }

  if outcome.has_unresolved { 1 } else { 0 }
}

fn run(command: Command) -> Outcome {
  match command {
    :make(league, options) => printed(planner.plan(read_league(league), options.seed))
  }
}

fn printed(season: Season) -> Outcome {
  Outcome {
    output: report.whole_season(season),
    has_unresolved: not report.unresolved(season).is_empty(),
  }
}

fn read_league(file: cli.File) -> League {
  text = io.read_text(file.path())
  league_file.parse(text) catch mistake { fail refusal_of(file, mistake) }
}

fn refusal_of(file: cli.File, mistake: Mistake) -> Refusal {
  place = mistake.line.map(line => ", line {line}") else ""
  Refusal { message: "{file}{place}: {mistake.message}" }
}
