// The command line and the files. Nothing else in the program uses a port.
import cli
import io
import system
import time { Date }
import zone
import ./backlog
import ./league { Fixture, GroundId, League, TeamId }
import ./league_file
import ./makeup { Objection }
import ./mistakes { Mistake }
import ./planner
import ./report
import ./season { Season }
import ./season_file

// Whatever is printed or saved is a season of the league that was read from the league file.
claim before report.whole_season(season, _) {
  last league_file.parse returned league and identical(season.league, league)
}

claim before report.problem(season, _, _) {
  last league_file.parse returned league and identical(season.league, league)
}

claim before report.catchup(season, _, _) {
  last league_file.parse returned league and identical(season.league, league)
}

claim before report.switch(season, _) {
  last league_file.parse returned league and identical(season.league, league)
}

claim before season_file.encode(season) {
  last league_file.parse returned league and identical(season.league, league)
}

// A season that was read from a file is saved with no change but to the match that was named, or to
// those that the command lists. A switch is saved whole, and changes the named match's return too.
claim before season_file.encode(season) {
  not season_file.decode called
    or (last season_file.decode returned saved
      and if makeup.wash_out called {
        last makeup.wash_out returned listed and season.differs_only_among(saved, listed)
      } else if backlog.catch_up called {
        last backlog.catch_up returned listed and season.differs_only_among(saved, listed)
      } else if makeup.switch called {
        last find_fixture returned named and makeup.is_switch(saved, season, named)
      } else {
        last find_fixture returned named and season.differs_only_in(saved, named)
      })
}

claim never uses files except [files.read, make, change_season]

// Builds a league's season of home and away matches, and finds makeup dates for postponed ones.
data Options {
  today: Date?,  // take this as today's date, before which there are no makeups
  command: Command,
}

type Command =
  | make(league: cli.File, Make)              // build a season, and print it
  | show(league: cli.File, season: cli.File)  // print a saved season, and any clashes
  // call a match off, and list its makeup dates
  | postpone(league: cli.File, season: cli.File, home: Text, away: Text)
  // give a date to a match that has none
  | rebook(league: cli.File, season: cli.File, home: Text, away: Text, date: Date)
  // play a match at the other team's ground, and turn its return round too
  | switch(league: cli.File, season: cli.File, home: Text, away: Text)
  // call off every match on a date
  | washout(league: cli.File, season: cli.File, date: Date, Washout)
  // plan dates for all the matches that are waiting for one
  | catchup(league: cli.File, season: cli.File, Catchup)

data Make {
  save: cli.File?,  // save the season in this new file
  seed: Int = 1,    // another number gives another season
}

data Washout {
  ground: Text?,  // only call off the matches at this ground
}

data Catchup {
  from: Date?,  // plan no match before this date, instead of a week from today
  save: Bool,   // book the plan
}

Options is cli.Cli { command as "COMMAND" }
Make is cli.Cli { save as "--save SEASON" }
Washout is cli.Cli { ground as "--ground GROUND" }
Catchup is cli.Cli { from as "--from DATE" }

// How long the clubs have before the first match of a plan, unless --from says otherwise.
const notice_days = 7

// The command did nothing, for this reason.
type Refusal { message: Text }

data Outcome { output: Text, has_unresolved: Bool = false }

fn main() -> u8 {
  // Unless it's lost, the outcome is printed whole, and decides the exit code.
  claim if result != 3 {
    every run(_) returned done {
      io.printed() == done.output and result == Int(done.has_unresolved)
    }
  }

  // A command that was refused, or couldn't read or save a file, never passes for one that worked.
  claim if run failed _ { result == 2 }

  options = cli.read<Options>("fixtures") catch e { return cli.report(e) }
  outcome = run(options) catch e {
    io.print_error(match e {
      Refusal(refusal) => "fixtures: {refusal.message}"
      io.Error(failure) => "fixtures: {failure.unquoted()}"
    })

    return 2
  }

  io.with_stdout(add => add(outcome.output)) catch e {
    return io.report(3, "fixtures: the output is incomplete: {e}")
  }

  if outcome.has_unresolved { 1 } else { 0 }
}

fn run(options: Options) -> Outcome {
  // `make` and `show` give the whole report, and say whether that season has anything unresolved.
  claim if succeeds and options.command is :make(_, _) | :show(_, _) {
    any report.whole_season(season, _) returned text {
      result.output == text and result.has_unresolved == not report.is_settled(season)
    }
  } else if succeeds and options.command is :catchup(_, _, _) {
    // `catchup` gives its plan, and says whether that leaves any match waiting.
    any report.catchup(season, queue, _) returned text {
      result.output == text
        and result.has_unresolved == any fixture in queue { season.date_of(fixture) is none }
    }
  } else {
    fails or not result.has_unresolved
  }

  today = options.today else local_date()
  match options.command {
    :make(league, choices) => printed(make(read_league(league), choices), today)
    :show(league, season) =>
      printed(decode_season(read_league(league), season, io.read(season.path())), today)
    :postpone(league, file, home, away) => {
      (season, fixture) = change_match(
        read_league(league),
        file,
        home,
        away,
        (edit saved, chosen) => makeup.postpone(edit saved, chosen),
      )
      Outcome { output: report.problem(season, fixture, today) }
    }
    :rebook(league, file, home, away, date) => {
      (season, fixture) = change_match(
        read_league(league),
        file,
        home,
        away,
        (edit saved, chosen) => makeup.rebook(edit saved, chosen, date, today),
      )
      Outcome { output: "{season.league.title(fixture)} is now on {report.date_text(date)}.\n" }
    }
    :switch(league, file, home, away) => {
      (season, fixture) = change_match(
        read_league(league),
        file,
        home,
        away,
        (edit saved, chosen) => makeup.switch(edit saved, chosen, today),
      )
      Outcome { output: report.switch(season, fixture) }
    }
    :washout(league, file, date, choices) => washout(read_league(league), file, date, choices)
    :catchup(league, file, choices) => catchup(read_league(league), file, choices, today)
  }
}

fn local_date() -> Date {
  here = zone.local(system.time_zone()) catch e { fail Refusal { message: "{e}. Pass --today" } }
  here.to_local(Clock.now()).date
}

fn make(league: League, options: Make) -> Season {
  proved require league.has_every_division()

  // The season that's saved is the one that's printed.
  claim if succeeds {
    every season_file.encode(saved) returned _ { identical(saved, result) }
  }

  season = planner.plan(league, options.seed)
  if options.save is some(file) {
    io.save_new(file.path(), season_file.encode(season)) catch io.Error { reason: :exists, .. } {
      fail Refusal { message: "{file} already exists. Choose another name, or remove it first" }
    }
  }

  season
}

fn washout(league: League, file: cli.File, date: Date, options: Washout) -> Outcome {
  ground = options.ground.map(name => find_ground(league, name))
  (_, listed) = change_season(league, file, (edit season) => {
    hit = makeup.wash_out(edit season, date, ground)
    if hit.is_empty() { fail Refusal { message: "there's no match to call off" } }
    hit
  })

  Outcome { output: report.washout(league, listed, date) }
}

fn catchup(league: League, file: cli.File, options: Catchup, today: Date) -> Outcome {
  // Nothing is written without --save.
  claim if not options.save { change_season never called }
  claim never uses files except [files.read, change_season]

  // The plan that's saved is the one that's printed.
  claim before report.catchup(shown, _, _) {
    not options.save or (last season_file.encode(saved) returned _ and identical(saved, shown))
  }

  from = options.from
    else today.plus_days(notice_days)
    else fail Refusal { message: "the calendar ends within a week of {today}. Pass --from" }
  if from < today { fail Refusal { message: "{from} has passed" } }

  (season, queue) = if options.save {
    change_season(league, file, (edit saved) => backlog.catch_up(edit saved, from, today))
  } else {
    var unsaved = decode_season(league, file, io.read(file.path()))
    listed = backlog.catch_up(edit unsaved, from, today)
    (unsaved, listed)
  }

  Outcome {
    output: report.catchup(season, queue, is_saved: options.save),
    has_unresolved: queue.any(fixture => season.date_of(fixture) is none),
  }
}

fn change_match(
  league: League,
  file: cli.File,
  home: Str,
  away: Str,
  change: pure fn(edit Season, Fixture) fails Objection uses nothing,
) -> (Season, Fixture) {
  fixture = find_fixture(league, home, away)
  (season, _) = change_season(league, file, (edit saved) => {
    change(edit saved, fixture) catch objection {
      fail Refusal { message: report.objection_text(league, fixture, objection) }
    }

    [fixture]
  })

  (season, fixture)
}

// Every change to a saved season goes through here, so that two at once take turns. A change
// returns the matches that it's about.
fn change_season(
  league: League,
  file: cli.File,
  change: pure fn(edit Season) -> List<Fixture> fails Refusal uses nothing,
) -> (Season, List<Fixture>) {
  var season = Season(league), listed = List<Fixture>()
  io.update(file.path(), contents => {
    season = decode_season(league, file, contents else fail io.error(file.path(), :missing))
    listed = change(edit season)
    season_file.encode(season).into_bytes()
  })

  (season, listed)
}

fn find_fixture(league: League, home: Str, away: Str) -> Fixture {
  fixture = Fixture { home: find_team(league, home), away: find_team(league, away) }
  if not league.has_fixture(fixture) {
    fail Refusal { message: mistakes.not_a_match(league, fixture) }
  }

  fixture
}

fn find_team(league: League, name: Str) -> TeamId {
  league.find_team(name) else fail Refusal { message: mistakes.unknown_team(name) }
}

fn find_ground(league: League, name: Str) -> GroundId {
  league.find_ground(name) else fail Refusal { message: "no team plays at {name}" }
}

fn printed(season: Season, today: Date) -> Outcome {
  Outcome {
    output: report.whole_season(season, today),
    has_unresolved: report.has_unresolved(season),
  }
}

fn read_league(file: cli.File) -> League {
  text = io.read_text(file.path())
  league_file.parse(text) catch mistake { fail refusal_of(file, mistake) }
}

fn decode_season(league: League, file: cli.File, contents: [u8]) -> Season {
  text = contents.utf8() else fail io.error(file.path(), :not_utf8)
  season_file.decode(league, text) catch mistake { fail refusal_of(file, mistake) }
}

fn refusal_of(file: cli.File, mistake: Mistake) -> Refusal {
  place = mistake.line.map(line => ", line {line}") else ""
  Refusal { message: "{file}{place}: {mistake.message}" }
}
