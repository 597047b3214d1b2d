import ./helpers { Sketch }
import ./league { League }

fn scored_afresh(league: League, timetables: [Timetable]) -> Scorer {
  var scorer = Scorer(league, league.derbies, Calendar(league))
  for timetable in timetables { scorer.update(timetable, all_seats(timetable)) }
  scorer
}

test "the running score stays right as moves are made and undone" (sketch: Sketch, seed: u8) {
  league = sketch.league()
  calendar = Calendar(league)
  var timetables = List.filled_by(2, id => Timetable(league, id, calendar))
  var scorer = scored_afresh(league, timetables), rng = random.new(seed)
  for _ in 0..40 {
    edit timetable = timetables[rng.below(2)]
    move = random_move(timetable, :reshaping, calendar, edit rng) else continue
    seats = apply(edit timetable, move)
    scorer.update(timetable, seats)
    if rng.chance(0.5) {
      _ = apply(edit timetable, move.opposite())
      scorer.undo(timetable, seats)
    }

    expect scorer.total == scored_afresh(league, timetables).total
  }
}
