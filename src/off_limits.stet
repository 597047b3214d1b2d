// The makeup dates that a plan has to leave alone, though the secretary may book them herself.
import time { Date }
import ./league { Fixture, GroundId, League }
import ./season { Season }

pub type OffLimits { lost_everywhere: Set<Date>, lost_at: Set<(GroundId, Date)> }

// A waiting match lost this date, and either it was at this match's ground or no match is still
// down for the date.
pub spec fn is_lost_day(season: Season, fixture: Fixture, date: Date) -> Bool {
  any other, status in season.statuses {
    status == :postponed(date)
      and (season.league.teams.get(other.home)?.ground
          == season.league.teams.get(fixture.home)?.ground
        or every _, rest in season.statuses { rest != :booked(date) and rest != :clashing(date) })
  }
}

// Of a derby and the day in its line: it's waiting, it didn't lose that day, and `rebook` would
// accept it there.
pub spec fn holds_day(season: Season, derby: Fixture, day: Date, today: Date) -> Bool {
  season.statuses.get(derby) is none | some(:postponed(_))
    and season.statuses.get(derby) != :postponed(day)
    and day >= today
    and season.is_free(derby, day)
}

pub fn OffLimits.new(season: Season) -> OffLimits {
  claim every fixture: Fixture {
    every date: Date {
      if season.league.has_fixture(fixture) {
        result.has(season.league, fixture, date) == is_lost_day(season, fixture, date)
      }
    }
  }

  var lost = Set<Date>(), lost_at = Set<(GroundId, Date)>(), in_use = Set<Date>()
  for fixture, status in season.statuses {
    invariant every day: Date {
      lost.has(day)
        == any other, was in season.statuses { not _rest.has(other) and was == :postponed(day) }
    }

    invariant every day: Date {
      in_use.has(day)
        == any other, was in season.statuses { not _rest.has(other) and was.held_date() == day }
    }

    invariant every ground: GroundId, day: Date {
      lost_at.has((ground, day)) == any other, was in season.statuses {
        not _rest.has(other)
          and was == :postponed(day)
          and season.league.teams.get(other.home)?.ground == ground
      }
    }

    match status {
      :postponed(date) => {
        lost.add(date)
        lost_at.add((season.league.ground_of(fixture), date))
      }
      :booked(date) | :clashing(date) => in_use.add(date)
    }
  }

  OffLimits { lost_everywhere: lost.difference(in_use), lost_at }
}

pub fn OffLimits.has(self, league: League, fixture: Fixture, date: Date) -> Bool {
  @lost_everywhere.has(date) or @lost_at.has((league.ground_of(fixture), date))
}
