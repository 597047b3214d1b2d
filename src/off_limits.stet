// The makeup dates that a plan has to leave alone, though the secretary may book them herself.
import time { Date, DayNumber }
import ./conflict
import ./league { Fixture, GroundId, League }
import ./season { Season, are_apart, clear_days, have_four_teams }

// This is worked out once, from the season as it stands before the plan.
pub type OffLimits {
  lost_everywhere: Set<Date>,
  lost_at: Set<(GroundId, Date)>,
  held_days: Map<Fixture, DayNumber>,
}

// A waiting match lost this date, and either it was at this match's ground or no match is still
// down for the date.
pub spec fn is_lost_day(season: Season, fixture: Fixture, date: Date) -> Bool {
  any other, status in season.statuses {
    status == :postponed(date)
      and (season.league.teams.get(other.home)?.ground
          == season.league.teams.get(fixture.home)?.ground
        or every _, rest in season.statuses { rest != :booked(date) and rest != :clashing(date) })
  }
}

// Of a derby and the day in its line: it's waiting, it didn't lose that day, and `rebook` would
// accept it there.
pub spec fn holds_day(season: Season, derby: Fixture, day: Date, today: Date) -> Bool {
  season.statuses.get(derby) is none | some(:postponed(_))
    and season.statuses.get(derby) != :postponed(day)
    and day >= today
    and season.is_free(derby, day)
}

// On this date, the match would take a team, the ground or the rest of a derby that holds its day.
pub spec fn crowds_a_derby(season: Season, fixture: Fixture, date: Date, today: Date) -> Bool {
  any derby, day in season.league.derbies {
    holds_day(season, derby, day, today) and crowds(season.league, fixture, date, derby, day)
  }
}

spec fn crowds(league: League, fixture: Fixture, date: Date, derby: Fixture, day: Date) -> Bool {
  (date == day and not are_apart(league, fixture, derby))
    or (not have_four_teams(fixture, derby)
      and clear_days(day.day_number(), date.day_number()) < league.rest)
}

pub fn OffLimits.new(season: Season, today: Date) -> OffLimits {
  claim every fixture: Fixture, date: Date {
    result.is_lost(season.league, fixture, date) == is_lost_day(season, fixture, date)
  }

  claim every fixture: Fixture, date: Date {
    result.is_held(season.league, fixture, date) == crowds_a_derby(season, fixture, date, today)
  }

  var lost = Set<Date>(), lost_at = Set<(GroundId, Date)>(), in_use = Set<Date>()
  for fixture, status in season.statuses {
    invariant every day: Date {
      lost.has(day)
        == any other, was in season.statuses { not _rest.has(other) and was == :postponed(day) }
    }

    invariant every day: Date {
      in_use.has(day)
        == any other, was in season.statuses { not _rest.has(other) and was.held_date() == day }
    }

    invariant every ground: GroundId, day: Date {
      lost_at.has((ground, day)) == any other, was in season.statuses {
        not _rest.has(other)
          and was == :postponed(day)
          and season.league.teams.get(other.home)?.ground == ground
      }
    }

    match status {
      :postponed(date) => {
        lost.add(date)
        lost_at.add((season.league.ground_of(fixture), date))
      }
      :booked(date) | :clashing(date) => in_use.add(date)
    }
  }

  OffLimits {
    lost_everywhere: lost.difference(in_use),
    lost_at,
    held_days: held_days(season, today),
  }
}

// Each derby is judged alone, so two that clash with each other both hold their days.
fn held_days(season: Season, today: Date) -> Map<Fixture, DayNumber> {
  claim every derby, number in result {
    season.league.derbies.get(derby) is some(day)
      and day.day_number() == number
      and holds_day(season, derby, day, today)
  }

  claim every derby, day in season.league.derbies {
    if holds_day(season, derby, day, today) { result.get(derby) == day.day_number() }
  }

  var held = Map<Fixture, DayNumber>()
  for derby, day in season.league.derbies {
    status = season.statuses.get(derby)
    if status?.held_date() is not none or status == :postponed(day) { continue }
    if day >= today and season.obstacle(derby, day) is none { held[derby] = day.day_number() }
  }

  held
}

pub fn OffLimits.has(self, league: League, fixture: Fixture, date: Date) -> Bool {
  claim result == (@is_lost(league, fixture, date) or @is_held(league, fixture, date))

  ground = league.ground_of(fixture)
  if @lost_everywhere.has(date) or @lost_at.has((ground, date)) { return true }

  number = date.day_number()
  for derby, day in @held_days {
    apart = conflict.between(league, fixture, derby) else continue
    if apart.is_too_close(day, number) { return true }
  }

  false
}

spec fn OffLimits.is_lost(self, league: League, fixture: Fixture, date: Date) -> Bool {
  @lost_everywhere.has(date)
    or (league.teams.get(fixture.home) is some(host) and @lost_at.has((host.ground, date)))
}

spec fn OffLimits.is_held(self, league: League, fixture: Fixture, date: Date) -> Bool {
  any derby, day in @held_days {
    crowds(league, fixture, date, derby, Date.from_day_number(day))
  }
}
