// New dates for matches that have lost theirs.
import time { Date }
import ./league { Fixture }
import ./season { Season }

// The playing and spare dates on which the match could still be played, earliest first.
pub fn dates_for(season: Season, fixture: Fixture, today: Date) -> List<Date> {
  claim every date: Date {
    result.has(date)
      == ((season.league.playing_dates.has(date) or season.league.spare_dates.has(date))
        and date >= today
        and (season.statuses.get(fixture) is not some(:postponed(lost)) or date > lost)
        and season.is_free(fixture, date))
  }

  var dates = List<Date>()
  for date in season.league.playing_dates.union(season.league.spare_dates) {
    if date < today { continue }
    if season.statuses.get(fixture) is some(:postponed(lost)) and date <= lost { continue }
    if season.obstacle(fixture, date) is none { dates.push(date) }
  }

  dates.sorted()
}
