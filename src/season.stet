// The calendar of matches. Every date that's printed or saved was booked here, so this module's
// claims hold whatever the planner proposes and whatever a file says.
import time { Date, DayNumber }
import ./conflict { Conflict }
import ./draw { Round }
import ./league { Fixture, League, TeamId }
import ./spells { Appearance }

// A fixture that has never had a date has no status.
pub type Status =
  | booked(Date)
  | postponed(Date)  // It was called off from this date, and has no new one yet.
  | clashing(Date)   // The season file has it on this date, when it can't be played.

pub type Obstacle =
  | not_a_fixture
  | blocked_date
  | ground_closed
  | team_unavailable(TeamId)
  | team_busy(Fixture)
  | ground_taken(Fixture)

pub data Bye { team: TeamId, round: Round, date: Date? }

// A match stays in its round even if it's played on another date.
pub data Rounds { by_fixture: Map<Fixture, Round> = Map(), byes: List<Bye> = [] }

// Whether either team has a bye on that date.
pub fn Rounds.has_bye_on(self, date: Date, fixture: Fixture) -> Bool {
  @byes.any(bye => bye.date == date and fixture.involves(bye.team))
}

// A match that's in no round leaves the other in none.
pub fn Rounds.trade(edit self, a: Fixture, b: Fixture) {
  (first, second) = (@by_fixture.swap_remove(a), @by_fixture.swap_remove(b))
  if first is some(round) { @by_fixture[b] = round }
  if second is some(round) { @by_fixture[a] = round }
}

pub type Season {
  pub readonly league: League,
  pub readonly rounds: Rounds,
  pub readonly statuses: Map<Fixture, Status>,
}
  // No team or ground is booked twice on one day.
  claim every a, first in @statuses {
    every b, second in @statuses {
      if a != b and first is :booked(_) and first == second { are_apart(@league, a, b) }
    }
  }
  // Only a division's own matches are booked, and never on a blocked date, at a closed ground or
  // when one of their teams is unavailable.
  claim every fixture, status in @statuses {
    if status is :booked(date) {
      is_allowed(@league, fixture, date)
    } else {
      is_pairing(@league, fixture)
    }
  }

// Whether two matches have four different teams and two different grounds.
pub spec fn are_apart(league: League, a: Fixture, b: Fixture) -> Bool {
  have_four_teams(a, b) and league.teams.get(a.home)?.ground != league.teams.get(b.home)?.ground
}

pub spec fn have_four_teams(a: Fixture, b: Fixture) -> Bool {
  a.home != b.home and a.home != b.away and a.away != b.home and a.away != b.away
}

pub spec fn is_allowed(league: League, fixture: Fixture, date: Date) -> Bool {
  is_pairing(league, fixture)
    and not league.blocked_dates.has(date)
    and not league.closures.has((league.teams[fixture.home].ground, date))
    and not league.absences.has((fixture.home, date))
    and not league.absences.has((fixture.away, date))
}

pub spec fn is_pairing(league: League, fixture: Fixture) -> Bool {
  league.teams.get(fixture.home) is some(home)
    and league.teams.get(fixture.away) is some(away)
    and home.division == away.division
    and fixture.home != fixture.away
}

pub spec fn Season.is_free(self, fixture: Fixture, date: Date) -> Bool {
  is_allowed(@league, fixture, date) and every other, status in @statuses {
    if other != fixture and (status == :booked(date) or status == :clashing(date)) {
      are_apart(@league, fixture, other)
    }
  }
}

// The date is enough clear days from every other match that either team is down for.
pub spec fn Season.leaves_rest(self, fixture: Fixture, date: Date) -> Bool {
  every other, status in @statuses {
    if other != fixture and not have_four_teams(fixture, other) {
      match status {
        :booked(held) | :clashing(held) =>
          clear_days(held.day_number(), date.day_number()) >= @league.rest
        :postponed(_) => true
      }
    }
  }
}

// The days that lie between two days. It's -1 if they're the same.
pub spec fn clear_days(a: Int, b: Int) -> Int { max(a - b, b - a) - 1 }

pub fn Season.new(take league: League, take rounds: Rounds = Rounds {}) -> Season {
  claim result.statuses.is_empty()
  claim identical(result.league, old league) and identical(result.rounds, old rounds)

  Season { league, rounds, statuses: Map() }
}

pub fn Season.set_rounds(edit self, take rounds: Rounds) { @rounds = rounds }

pub fn Season.trade_rounds(edit self, a: Fixture, b: Fixture) { @rounds.trade(a, b) }

pub fn Season.date_of(self, fixture: Fixture) -> Date? {
  if @statuses.get(fixture) is some(:booked(date)) { date } else { none }
}

// The date that the clubs have in their diaries. A clashing match keeps its teams and its ground
// from other matches until the secretary has dealt with it.
pub fn Status.held_date(self) -> Date? {
  match self {
    :booked(date) | :clashing(date) => date
    :postponed(_) => none
  }
}

pub fn Status.lost_date(self) -> Date? {
  if self is :postponed(date) { date } else { none }
}

pub fn Season.is_playing(self, team: TeamId, date: Date) -> Bool {
  @statuses.any((fixture, status) => fixture.involves(team) and status.held_date() == date)
}

// The day of another match, and what keeps a makeup apart from it.
pub data Commitment { day: DayNumber, conflict: Conflict }

// What the fixture's teams and its ground are down for, apart from the fixture itself.
pub fn Season.commitments(self, fixture: Fixture) -> List<Commitment> {
  claim every date: Date {
    (@is_free(fixture, date) and @leaves_rest(fixture, date))
      == (is_allowed(@league, fixture, date) and every held in result {
        clear_days(held.day, date.day_number()) >= held.conflict.rest
      })
  }

  var found = List<Commitment>()
  for other, status in @statuses {
    if other == fixture { continue }
    date = status.held_date() else continue
    apart = conflict.between(@league, fixture, other) else continue
    found.push(Commitment { day: date.day_number(), conflict: apart })
  }

  found
}

// A bye's date, unless the team has since been given a match then.
pub fn Season.day_off(self, bye: Bye) -> Date? {
  claim result == if @is_day_off(bye) { bye.date } else { none }

  date = try bye.date
  if @is_playing(bye.team, date) { none } else { date }
}

pub spec fn Season.is_day_off(self, bye: Bye) -> Bool {
  bye.date is none or every fixture, status in @statuses {
    status.held_date() != bye.date or (fixture.home != bye.team and fixture.away != bye.team)
  }
}

// No team has a match on the date of one of its byes.
pub spec fn Season.keeps_days_off(self) -> Bool {
  every bye in @rounds.byes { @is_day_off(bye) }
}

// Returns a reason why the fixture can't be played on that date, or none if it can.
pub fn Season.obstacle(self, fixture: Fixture, date: Date) -> Obstacle? {
  claim (result is none) == @is_free(fixture, date)

  // The reason that's given is true.
  claim match result {
    none => true
    some(:not_a_fixture) => not is_pairing(@league, fixture)
    some(:blocked_date) => @league.blocked_dates.has(date)
    some(:ground_closed) => @league.closures.has((@league.teams[fixture.home].ground, date))
    some(:team_unavailable(team)) => fixture.involves(team) and @league.absences.has((team, date))
    some(:team_busy(other)) => other != fixture
      and @statuses.get(other)?.held_date() == date
      and not have_four_teams(fixture, other)
    some(:ground_taken(other)) => other != fixture
      and @statuses.get(other)?.held_date() == date
      and @league.teams[other.home].ground == @league.teams[fixture.home].ground
  }

  if @ban(fixture, date) is some(reason) { return reason }

  for other, status in @statuses {
    if status.held_date() != date or other == fixture { continue }
    if same_day_obstacle(@league, fixture, other) is some(reason) { return reason }
  }

  none
}

// The same, but where other matches are in the way, it gives them all, in league order.
pub fn Season.obstacles(self, fixture: Fixture, date: Date) -> List<Obstacle> {
  claim result.is_empty() == @is_free(fixture, date)

  if @ban(fixture, date) is some(reason) { return [reason] }

  var found = List<(Fixture, Obstacle)>()
  for other, status in @statuses {
    if status.held_date() != date or other == fixture { continue }
    if same_day_obstacle(@league, fixture, other) is some(reason) { found.push((other, reason)) }
  }

  found.sort_by(((other, _)) => (other.home, other.away))
  found.map(((_, reason)) => reason)
}

fn same_day_obstacle(league: League, fixture: Fixture, other: Fixture) -> Obstacle? {
  match (try conflict.between(league, fixture, other)).shared {
    :team => :team_busy(other)
    :ground => :ground_taken(other)
  }
}

// Returns why the league file rules that date out, whatever other matches there are.
pub fn Season.ban(self, fixture: Fixture, date: Date) -> Obstacle? {
  if not @league.has_fixture(fixture) { return :not_a_fixture }
  if @league.blocked_dates.has(date) { return :blocked_date }
  if @league.is_closed(@league.ground_of(fixture), date) { return :ground_closed }
  if @league.is_unavailable(fixture.home, date) { return :team_unavailable(fixture.home) }
  if @league.is_unavailable(fixture.away, date) { return :team_unavailable(fixture.away) }
  none
}

// Gives the fixture this date in place of any that it had, or fails with the Obstacle.
pub fn Season.book(edit self, fixture: Fixture, date: Date) {
  claim succeeds == (old self).is_free(fixture, date)
  claim if succeeds { @date_of(fixture) == date } else { identical(self, old self) }
  claim @differs_only_in(old self, fixture)

  if @obstacle(fixture, date) is some(obstacle) { fail obstacle }
  @statuses[fixture] = :booked(date)
}

// Puts back a date that was saved, as clashing if it can't be booked.
pub fn Season.restore(edit self, fixture: Fixture, date: Date) {
  require @league.has_fixture(fixture)
  claim @statuses.get(fixture)?.held_date() == date and @differs_only_in(old self, fixture)

  @book(fixture, date) catch _ { @statuses[fixture] = :clashing(date) }
}

// Records that the fixture was called off from this date, which frees its teams and its ground.
pub fn Season.call_off(edit self, fixture: Fixture, date: Date) {
  require @league.has_fixture(fixture)
  claim @statuses.get(fixture) == :postponed(date) and @differs_only_in(old self, fixture)

  @statuses[fixture] = :postponed(date)
}

// Leaves the fixture as if it had never had a date.
pub fn Season.unbook(edit self, fixture: Fixture) {
  claim not @statuses.has(fixture) and @differs_only_in(old self, fixture)

  _ = @statuses.swap_remove(fixture)
}

// The same, but slower, for a season that was read from a file. It keeps the other matches in
// order, which decides which of two clashing ones gets a date that comes free.
pub fn Season.unbook_in_order(edit self, fixture: Fixture) {
  claim not @statuses.has(fixture) and @differs_only_in(old self, fixture)

  @statuses.retain((other, _) => other != fixture)
}

// The league, the rounds, the byes and every other match are as they were.
pub spec fn Season.differs_only_in(self, before: Season, fixture: Fixture) -> Bool {
  identical(@league, before.league) and identical(@rounds, before.rounds) and every other: Fixture {
    other == fixture or @statuses.get(other) == before.statuses.get(other)
  }
}

// The same, for a change to several matches.
pub spec fn Season.differs_only_among(self, before: Season, fixtures: [Fixture]) -> Bool {
  identical(@league, before.league) and identical(@rounds, before.rounds) and every other: Fixture {
    fixtures.has(other) or @statuses.get(other) == before.statuses.get(other)
  }
}

// The league and every derby are as they were.
pub spec fn Season.keeps_derbies_of(self, before: Season) -> Bool {
  identical(@league, before.league)
    and every derby, _ in @league.derbies { @statuses.get(derby) == before.statuses.get(derby) }
}

// The matches that aren't booked.
pub fn Season.missing(self) -> List<Fixture> {
  // Each pair in a division has a date at each home, or the match is in this list.
  claim every fixture: Fixture {
    result.has(fixture) == (is_pairing(@league, fixture) and @date_of(fixture) is none)
  }

  @league.fixtures().filter(fixture => @date_of(fixture) is none)
}

// A team's booked matches, in order of date.
pub fn Season.appearances_of(self, team: TeamId) -> List<Appearance> {
  var found = List<Appearance>()
  for fixture, status in @statuses {
    if fixture.involves(team) and status is :booked(date) {
      found.push(Appearance { date, is_home: fixture.home == team })
    }
  }

  found.sorted()
}
