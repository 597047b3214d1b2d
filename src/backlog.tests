import random
import ./helpers { Sketch, Small, edited_season, small_league, versus, week }
import ./league { RestDays }
import ./season_file

test "matches queue by the date that they lost, and then in league order" {
  league = small_league(below: "closed: Seaside on {week(1)}")
  var season = Season(league)
  season.call_off(versus(league, "Ash", "Birch"), week(3))
  season.call_off(versus(league, "Elm", "Ash II"), week(2))
  season.call_off(versus(league, "Cedar", "Deal"), week(2))
  season.call_off(versus(league, "Cedar", "Ash"), week(2))
  season.restore(versus(league, "Deal", "Ash"), week(1))
  season.book(versus(league, "Ash", "Cedar"), week(0))

  titles = queue(season).map(fixture => league.title(fixture))
  expect titles[..5] == ["Cedar v Ash", "Cedar v Deal", "Elm v Ash II", "Ash v Birch", "Ash v Deal"]
  expect titles.size == 12 and not titles.has("Deal v Ash") and not titles.has("Ash v Cedar")
}

// This goes through the season file, which the claims don't cover.
test "a saved plan is what rebooking its matches would save, and has no room for another" (
  sketch: Sketch,
  seed: u16,
  rest: RestDays,
  from: Small,
) {
  var league = sketch.league()
  league.rest = rest
  league.spare_dates.extend(week(15).through(week(16)))
  var file = season_file.encode(edited_season(league, seed))
  var season = season_file.decode(league, file)
  before = copy season
  waiting = catch_up(edit season, week(from), today: week(from))

  for fixture in waiting.reversed() {
    var saved = season_file.decode(league, file)
    offered = makeup.dates_for(saved, fixture, week(from))
    if league.derbies.has(fixture) {
      expect season.date_of(fixture) is none
    } else if season.date_of(fixture) is some(date) {
      expect offered.has(date) and is_open(before, fixture, date, week(from))
      makeup.rebook(edit saved, fixture, date, week(from))
      file = season_file.encode(saved)
    } else {
      expect makeup.dates_for(season, fixture, week(from))
        .all(date => not is_open(before, fixture, date, week(from)))
    }
  }

  expect season_file.encode(season) == file
  expect season_file.decode(league, file).statuses == season.statuses
}

test "a plan works round each waiting derby as if it were booked, and no further" (
  sketch: Sketch,
  seed: u16,
  rest: RestDays,
  notice: Small,
) {
  var league = sketch.league(), rng = random.new(seed)
  league.rest = rest
  days = week(15).through(week(17))
  league.spare_dates.extend(days)
  for fixture in league.fixtures() {
    if rng.chance(0.3) { league.derbies[fixture] = days[rng.below(days.size)] }
  }

  before = edited_season(league, seed)
  (today, from) = (days[notice / 4], days[notice / 4 + notice % 4])
  var season = copy before
  for fixture in catch_up(edit season, from, today) {
    if season.date_of(fixture) is some(date) {
      expect is_open(before, fixture, date, today)
    } else if not league.derbies.has(fixture) {
      expect makeup.dates_for(season, fixture, from)
        .all(date => not is_open(before, fixture, date, today))
    }
  }
}

test "two waiting derbies that clash with each other both hold their day" {
  league = small_league(below: "derby: Ash v Birch on {week(6)}\nderby: Cedar v Ash on {week(6)}")
  var season = Season(league)
  waiting = catch_up(edit season, week(6), today: week(6))
  on_the_day = waiting.filter(fixture => season.date_of(fixture) == week(6))
  expect on_the_day == [versus(league, "Elm", "Ash II")]
}

// A slow model of which makeup dates a plan may use.
fn is_open(season: Season, fixture: Fixture, date: Date, today: Date) -> Bool {
  not was_rained_off(season, fixture, date) and season.league.derbies.all((derby, day) => {
    status = season.statuses.get(derby)
    if status is some(:clashing(_)) or status == :postponed(day) { return true }
    var rebooked = copy season
    makeup.rebook(edit rebooked, derby, day, today) catch _ { return true }
    makeup.dates_for(rebooked, fixture, today).has(date)
  })
}

// This goes by the rows of the season file, as the secretary would.
fn was_rained_off(season: Season, fixture: Fixture, date: Date) -> Bool {
  league = season.league
  rows = season_file.encode(season)
    .lines()
    .map(row => row.split(',').list())
    .filter(cells => cells[1] == "{date}" and cells[4] != "bye")
  called_off = rows.filter(cells => cells[4] == "postponed")
  (not rows.is_empty() and called_off.size == rows.size)
    or called_off.any(
      cells => league.ground_of(versus(league, cells[2], cells[3])) == league.ground_of(fixture)
    )
}
