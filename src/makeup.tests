import ./helpers { Sketch, Small, day, edited_season, small_league, versus, week }
import ./league { RestDays }
import ./planner
import ./season_file

test "a makeup date needs both teams and the ground, and can't have passed" {
  league = small_league("blocked: {week(4)}", "closed: Mill Lane on {week(6)}")
  var season = Season(league)
  season.book(versus(league, "Deal", "Ash"), week(1))
  season.book(versus(league, "Birch", "Cedar"), week(2))
  season.book(versus(league, "Ash II", "Elm"), week(3))

  fixture = versus(league, "Ash", "Birch")
  expect dates_for(season, fixture, today: week(0)) == [week(0), week(5), week(7)]
  expect dates_for(season, fixture, today: week(1)) == [week(5), week(7)]
  expect dates_for(season, fixture, today: week(8)).is_empty()
}

test "a clashing match keeps its teams until it's postponed" {
  league = small_league(below: "closed: Seaside on {week(6)}")
  (fixture, clashing) = (versus(league, "Ash", "Birch"), versus(league, "Deal", "Ash"))
  var season = Season(league)
  season.restore(clashing, week(6))
  expect dates_for(season, fixture, today: week(6)) == [week(7)]
  postpone(edit season, clashing)
  expect dates_for(season, fixture, today: week(6)) == [week(6), week(7)]
  expect postpone(edit season, fixture) fails :has_no_date
}

test "two days' rest leaves Tuesday and Wednesday between two Saturday matches" {
  league = small_league(
    "rest: 2\nspare: {week(6)} to {week(7)}",
    each("", "closed: Seaside on {week(6)}"),  // A clashing match needs its rest too.
  )
  var season = Season(league)
  season.restore(versus(league, "Deal", "Ash"), week(6))
  season.book(versus(league, "Birch", "Cedar"), week(7))

  // A ground needs no rest, and nor does a match that's off.
  season.book(versus(league, "Ash II", "Elm"), day("2027-10-18"))
  season.call_off(versus(league, "Birch", "Ash"), day("2027-10-21"))

  expect dates_for(season, versus(league, "Ash", "Birch"), today: week(6))
    == [day("2027-10-19"), day("2027-10-20")]
}

test "a clashing match needs no rest from itself" {
  league = small_league("rest: 6\nspare: 2027-10-24", "closed: Mill Lane on {week(7)}")
  fixture = versus(league, "Ash", "Birch")
  var season = Season(league)
  season.restore(fixture, week(7))
  expect dates_for(season, fixture, today: week(7)) == [day("2027-10-24")]
}

test "rest takes away just the makeup dates that are too near a match of either team" (
  sketch: Sketch,
  seed: u16,
  rest: RestDays,
) {
  var league = sketch.league()
  league.spare_dates.extend(week(3).through(week(6)))
  without_rest = edited_season(league, seed)
  league.rest = rest
  season = edited_season(league, seed)
  for fixture in season.missing() {
    var others = copy season
    others.unbook(fixture)
    expected = dates_for(without_rest, fixture, week(0)).filter(date => {
      (date.plus_days(-rest) else panic("a test has a bad date")).through(
        date.plus_days(rest) else panic("a test has a bad date")
      )
        .all(
          near => not others.is_playing(fixture.home, near)
            and not others.is_playing(fixture.away, near)
        )
    })

    expect dates_for(season, fixture, week(0)) == expected
  }
}

test "a washout is the same as postponing its matches one by one, in league order" (
  sketch: Sketch,
  seed: u16,
  at_ground: Small?,
) {
  league = sketch.league()
  ground: GroundId? = at_ground.map(number => number % league.grounds.size)
  before = edited_season(league, seed)
  for date in week(0).through(week(4)) {
    var expected = copy before, listed = List<Fixture>()
    for fixture, status in before.statuses {
      if status != :booked(date) and status != :clashing(date) { continue }
      if ground is some(id) and league.teams[fixture.home].ground != id { continue }
      postpone(edit expected, fixture)
      listed.push(fixture)
    }

    var season = copy before
    expect wash_out(edit season, date, ground) == listed.sorted_by(each => (each.home, each.away))
    expect season == expected
  }
}

test "a switch moves a match off a closed ground, and its return off another" {
  league = small_league(below: "closed: Mill Lane on {week(0)}\nclosed: The Rec on {week(3)}")
  (fixture, back) = (versus(league, "Ash", "Birch"), versus(league, "Birch", "Ash"))
  var season = Season(league)
  season.restore(fixture, week(0))
  season.restore(back, week(3))
  switch(edit season, fixture, today: week(0))
  expect season.date_of(back) == week(0) and season.date_of(fixture) == week(3)
  expect switch(edit season, back, today: week(0)) fails :return_not_free(_, :ground_closed)
}

test "a match can't be switched with a return that's down for the same day" {
  league = small_league()
  fixtures = [versus(league, "Ash", "Birch"), versus(league, "Birch", "Ash")]
  var season = Season(league)
  for fixture in fixtures { season.restore(fixture, week(0)) }
  expect switch(edit season, fixtures[each(0, 1)], week(0)) fails :not_free(_, :team_busy(_))
}

test "of two matches that clash at the ground that a switch frees, the earlier row gets it" {
  league = small_league(below: "division: Three\nteam: Fir at Mill Lane\nteam: Gorse at The Common")
  file = """
    round,date,home,away,status
    1,{week(0)},Ash,Birch,
    1,{week(0)},Fir,Gorse,
    1,{week(0)},Ash II,Elm,
    """
  var season = season_file.decode(league, file)
  switch(edit season, versus(league, "Ash", "Birch"), week(0))
  saved = season_file.decode(league, season_file.encode(season))
  expect saved.statuses[versus(league, "Fir", "Gorse")] == :booked(week(0))
  expect saved.statuses[versus(league, "Ash II", "Elm")] == :clashing(week(0))
}

// This goes through the season file, which the claims don't cover.
test "a switch turns round the names in two rows, if postponing and rebooking could move them" (
  sketch: Sketch,
  seed: u16,
  rest: RestDays,
  today: Small,
) {
  var league = sketch.league()
  league.rest = rest
  file = season_file.encode(edited_season(league, seed))
  before = season_file.decode(league, file)
  for fixture in league.fixtures() {
    var season = copy before
    switch(edit season, fixture, week(today / 4)) catch _ {
      expect season == before and not can_switch_by_hand(before, fixture, week(today / 4))
      continue
    }

    expect can_switch_by_hand(before, fixture, week(today / 4))
    (home, away) = (league.teams[fixture.home].name, league.teams[fixture.away].name)
    (named, turned) = (",{home},{away},", ",{away},{home},")
    expected = file.replace(named, "*").replace(turned, named).replace("*", turned)
    saved = season_file.encode(season)
    expect saved.lines().sorted() == expected.lines().sorted()

    // What was booked is still booked when the file is next read.
    loaded = season_file.decode(league, saved)
    for other, status in season.statuses {
      if status is :booked(date) { expect loaded.date_of(other) == date }
    }

    expect_no_double_booking(loaded)
  }
}

// Two postponements and two rebookings, or one of each if the return match is waiting.
fn can_switch_by_hand(before: Season, fixture: Fixture, today: Date) -> Bool {
  back = Fixture { home: fixture.away, away: fixture.home }
  kept = before.statuses.get(fixture)?.held_date() else return false
  return_date = before.statuses.get(back)?.held_date()
  var season = copy before
  postpone(edit season, fixture)
  if return_date is not none { postpone(edit season, back) }
  rebook(edit season, back, kept, today) catch _ { return false }
  if return_date is some(date) {
    rebook(edit season, fixture, date, today) catch _ { return false }
  }

  true
}

type Event = postpone(u8) | rebook(u8, Small) | close(u8, Small) | move_in(u8, u8)

// This goes through the season file at each step, which the claims don't cover.
test "through a season's events, nothing is booked twice or changed by the way" (
  sketch: Sketch,
  events: List<Event>,
) {
  var league = sketch.league()
  fixtures = league.fixtures()
  var file = season_file.encode(planner.plan(league))
  for event in events {
    var season = season_file.decode(league, file)
    match event {
      :postpone(n) => postpone(edit season, fixtures[n % fixtures.size]) catch _ {}
      :rebook(n, to) => rebook(
        edit season,
        fixtures[n % fixtures.size],
        week(to),
        week(0),
      ) catch _ {}
      :close(n, when) => {
        _ = league.closures.add((n % league.grounds.size, week(when)))
      }
      :move_in(n, ground) =>
        league.teams[n % league.teams.size].ground = ground % league.grounds.size
    }

    saved = season_file.encode(season)
    expect saved.lines().size == file.lines().size
    expect saved.lines().count(line => not file.lines().has(line)) <= 1
    file = saved
    expect_no_double_booking(season_file.decode(league, file))
  }
}

fn expect_no_double_booking(season: Season) {
  var taken = Set<Text>()
  for fixture in season.league.fixtures() {
    date = season.date_of(fixture) else continue
    expect taken.add("{date} team {fixture.home}")
    expect taken.add("{date} team {fixture.away}")
    expect taken.add("{date} ground {season.league.teams[fixture.home].ground}")
  }
}
