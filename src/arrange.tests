import ./helpers { Sketch }
import ./league { TeamId }
import ./season { Season }

fn scored_afresh(league: League, timetables: [Timetable], strays: Strays) -> Scorer {
  var scorer = Scorer(league, league.derbies, Calendar(league), strays)
  for timetable in timetables { scorer.update(timetable, all_seats(timetable)) }
  scorer
}

test "the running score stays right as moves are made and undone" (
  sketch: Sketch,
  seed: u8,
  strays: Strays,
) {
  league = sketch.league()
  calendar = Calendar(league)
  var timetables = List.filled_by(2, id => Timetable(league, id, calendar))
  var scorer = scored_afresh(league, timetables, strays), rng = random.new(seed)
  for _ in 0..40 {
    edit timetable = timetables[rng.below(2)]
    move = random_move(timetable, :reshaping, calendar, edit rng) else continue
    seats = apply(edit timetable, move)
    scorer.update(timetable, seats)
    if rng.chance(0.5) {
      _ = apply(edit timetable, move.opposite())
      scorer.undo(timetable, seats)
    }

    expect scorer.total == scored_afresh(league, timetables, strays).total
  }
}

test "the score agrees with a plain count of clashes and spells" (
  sketch: Sketch,
  seed: u16,
  strays: Strays,
) {
  league = with_playable_derbies(sketch.league())
  timetables = shuffled(league, seed)
  expect scored_afresh(league, timetables, strays).total == plain_score(league, timetables, strays)
}

test "there's no clash just when each match can have its round's date, and each bye is free" (
  sketch: Sketch,
  seed: u16,
  strays: Strays,
) {
  league = with_playable_derbies(sketch.league())
  timetables = shuffled(league, seed)
  var season = Season(league), all_fit = true
  for derby, date in league.derbies { season.book(derby, date) }
  for slot in slots(league, timetables) {
    date = slot.date else continue
    if slot.fixture is some(fixture) {
      if not league.derbies.has(fixture) {
        season.book(fixture, date) catch _ { all_fit = false }
      }
    } else if season.is_playing(slot.team, date) {
      all_fit = false
    }
  }

  expect (scored_afresh(league, timetables, strays).total.clashes == 0) == all_fit
}

test "rearranging never adds a clash, and adds strain only to remove one" (
  sketch: Sketch,
  seed: u16,
  tactic: Tactic,
) {
  league = with_playable_derbies(sketch.league())
  calendar = Calendar(league)
  drawn = List.filled_by(2, id => Timetable(league, id, calendar))
  arranged = arrange(drawn, league, league.derbies, calendar, tactic, seed)
  (before, after) =
    (plain_score(league, drawn, tactic.strays), plain_score(league, arranged, tactic.strays))
  expect (after.clashes, after.strain) <= (before.clashes, before.strain)

  // Nor can it have lost clashes by leaving rounds without a date.
  for division, timetable in arranged {
    expect tactic is :move_rounds or timetable.days == drawn[division].days
    expect timetable.days.size == drawn[division].days.size
    expect timetable.days == calendar.playing_days.filter(day => timetable.days.has(day))
  }
}

// The planner only tells the scorer of derbies that can have their days.
fn with_playable_derbies(take league: League) -> League {
  var season = Season(league), playable = Map<Fixture, Date>()
  for derby, date in league.derbies {
    season.book(derby, date) catch _ { continue }
    playable[derby] = date
  }

  League { ..league, derbies: playable }
}

// The opening draws, after some moves that were made whatever they cost.
fn shuffled(league: League, seed: Int) -> List<Timetable> {
  calendar = Calendar(league)
  var timetables = List.filled_by(2, id => Timetable(league, id, calendar)), rng = random.new(seed)
  for edit timetable in timetables {
    for _ in 0..rng.below(20) {
      move = random_move(timetable, :reshaping, calendar, edit rng) else continue
      _ = apply(edit timetable, move)
    }
  }

  timetables
}

// What one team does in one round. A bye has no fixture.
data Slot { team: TeamId, round: Round, date: Date?, fixture: Fixture? }

fn slots(league: League, timetables: [Timetable]) -> List<Slot> {
  dates = Calendar(league).dates
  var found = List<Slot>()
  for timetable in timetables {
    for seat, team in timetable.teams {
      for round, game in timetable.draw.games[seat] {
        fixture = timetable.teams.get(game.opponent).map(other => {
          if game.is_home {
            Fixture { home: team, away: other }
          } else {
            Fixture { home: other, away: team }
          }
        })

        found.push(Slot {
          team,
          round,
          date: timetable.days.get(round).map(day => dates[day]),
          fixture,
        })
      }
    }
  }

  found
}

// A slow model of the Scorer, which counts everything afresh and shares none of its code.
fn plain_score(league: League, timetables: [Timetable], strays: Strays) -> Score {
  all_slots = slots(league, timetables)
  var clashes = 0, strain = 0, hosted = Map<(Size, Date), Int>()
  for id, team in league.teams {
    own = all_slots.filter(slot => slot.team == id)
    derbies = league.derbies.entry_list().filter(derby => derby.key.involves(id))
    var matches = derbies.map(derby => (derby.value, derby.key.home == id))
    var moved = List<(Date, Bool)>()
    for slot in own {
      date = slot.date else continue
      if derbies.first_where(derby => derby.key == slot.fixture) is some(derby) {
        if derby.value != date { strain += 2 }
        nearer = plain_nearer_rounds(league, own, date, derby.value)
        if strays is :stay_near and nearer > 0 { strain += 2 + nearer }
      } else if derbies.any(derby => derby.value == date) {
        clashes += 1
      } else if slot.fixture is some(fixture) {
        if league.absences.has((fixture.home, date)) or league.absences.has((fixture.away, date)) {
          if fixture.home == id { clashes += 1 }
          if strays is :stay_near { moved.push((date, fixture.home == id)) }
        } else {
          matches.push((date, fixture.home == id))
        }
      }
    }

    for (date, is_home) in matches {
      if is_home { hosted.increment((team.ground, date)) }
    }

    for spell in (matches + moved).sorted().chunks_by(each => each.1) {
      if spell.size >= 2 { strain += 1 + 4 * (spell.size - 1) * (spell.size - 2) }
    }

    strain += plain_return_strain(own)
  }

  for (ground, date), count in hosted {
    clashes += if league.closures.has((ground, date)) { count } else { count - 1 }
  }

  Score { clashes, strain }
}

// Distances are counted in playing dates and derbies' dates.
fn plain_nearer_rounds(league: League, own: [Slot], round_date: Date, derby_date: Date) -> Int {
  open = league.playing_dates.difference(league.blocked_dates)
  dates = open.union(Set.of(league.derbies.values())).keys()
  distance = dates_between(dates, round_date, derby_date)
  own.count(slot => slot.date is some(date) and dates_between(dates, date, derby_date) < distance)
}

fn dates_between(dates: [Date], a: Date, b: Date) -> Int {
  dates.count(date => min(a, b) < date <= max(a, b))
}

// A team's two byes are kept apart just as its two matches with any other team are.
fn plain_return_strain(own: [Slot]) -> Int {
  var strain = 0
  for first in own {
    return_match = first.fixture.map(fixture => Fixture { home: fixture.away, away: fixture.home })
    second = own[first.round + 1..].first_where(slot => slot.fixture == return_match) else continue
    if 2 * first.round / own.size == 2 * second.round / own.size { strain += 1 }
    strain += 2 * max(own.size.ceil_div(4) - (second.round - first.round), 0)
  }

  strain
}
