// Finds other playing dates for the matches of a new season that can't have their round's.
import time { Date }
import ./league { Fixture }
import ./season { Season }
import ./spells { Appearance }

// A match, with the date of its round if that has one.
pub data Wish { fixture: Fixture, date: Date? }

// How many other matches may be moved to make room for one, in each pass. The last pass takes up
// any dates that those moves have left free.
const moves_by_pass = [0, 1, 2, 3, 0]

pub fn place_all(edit season: Season, wishes: [Wish]) {
  proved require every wish in wishes { not season.league.derbies.has(wish.fixture) }
  claim season.keeps_derbies_of(old season) and identical(season.rounds, (old season).rounds)
  claim if (old season).keeps_days_off() { season.keeps_days_off() }
  claim loses_no_match(old season, season)

  for max_moves in moves_by_pass {
    // Matches that couldn't be moved. They aren't tried again until something has changed.
    var tried = Set<Fixture>()
    for wish in wishes {
      if season.date_of(wish.fixture) is not none { continue }
      if place(edit season, wish, max_moves, edit tried) { tried = Set() }
    }
  }
}

// Making room for one match never costs another its place in the season.
spec fn loses_no_match(before: Season, after: Season) -> Bool {
  every fixture: Fixture {
    before.date_of(fixture) is none or after.date_of(fixture) is not none
  }
}

// If this returns false, every match has the date that it had before.
fn place(edit season: Season, wish: Wish, max_moves: Int, edit tried: Set<Fixture>) -> Bool {
  proved require not season.league.derbies.has(wish.fixture)
  proved require season.date_of(wish.fixture) is none
  claim season.keeps_derbies_of(old season) and identical(season.rounds, (old season).rounds)
  claim if (old season).keeps_days_off() { season.keeps_days_off() }
  claim loses_no_match(old season, season)
  claim if result { season.date_of(wish.fixture) is not none }

  tried.add(wish.fixture)
  dates = candidate_dates(season, wish)
  for date in dates {
    invariant identical(season, old season)

    if try_booking(edit season, wish.fixture, date) { return true }
  }

  if max_moves == 0 { return false }
  for date in dates {
    invariant season.keeps_derbies_of(old season) and identical(season.rounds, (old season).rounds)
    invariant if (old season).keeps_days_off() { season.keeps_days_off() }
    invariant loses_no_match(old season, season)
    invariant season.date_of(wish.fixture) is none

    rival = match season.obstacle(wish.fixture, date) {
      some(:team_busy(other)) | some(:ground_taken(other)) => other
      else => continue
    }

    if tried.has(rival) or season.league.derbies.has(rival) { continue }

    season.unbook(rival)
    if try_booking(edit season, wish.fixture, date) {
      if place(edit season, Wish { fixture: rival, date }, max_moves - 1, edit tried) {
        return true
      }

      season.unbook(wish.fixture)
    }

    if not try_booking(edit season, rival, date) { panic("a match couldn't have its date back") }
  }

  false
}

fn try_booking(edit season: Season, fixture: Fixture, date: Date) -> Bool {
  claim if result { season.date_of(fixture) == date } else { identical(season, old season) }
  claim season.differs_only_in(old season, fixture)

  season.book(fixture, date) catch _ { return false }
  true
}

// The playing dates on which neither team has a bye. Those that make no long spell at home or away
// come first, and among equals the nearest to the wish.
fn candidate_dates(season: Season, wish: Wish) -> List<Date> {
  claim every date in result { not season.rounds.has_bye_on(date, wish.fixture) }

  bye_dates =
    season.rounds.byes.filter(bye => wish.fixture.involves(bye.team)).filter_map(bye => bye.date)
  var dates = season.league.playing_dates.keys().filter(date => not bye_dates.has(date)).sorted()
  if wish.date is some(wanted) { dates.sort_by(date => time.days_between(wanted, date).abs()) }

  hosts = season.appearances_of(wish.fixture.home)
  guests = season.appearances_of(wish.fixture.away)
  dates.sort_by_int(date => {
    at_home = spells.length_with(hosts, Appearance { date, is_home: true })
    away = spells.length_with(guests, Appearance { date, is_home: false })
    spells.excess(at_home) + spells.excess(away)
  })

  dates
}
