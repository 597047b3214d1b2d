// Why a plan stays sound as its matches are booked one by one.
part of backlog

proof fn stays_sound(
  start: Season,
  before: Season,
  after: Season,
  waiting: [Fixture],
  fixture: Fixture,
  date: Date,
  from: Date,
  today: Date,
) {
  require every other in waiting { is_waiting(start, other) }
  require before.differs_only_among(start, waiting) and waiting.has(fixture)
  require is_sound_plan(start, before, waiting, from, today)
  require not is_lost_day(start, fixture, date) and not crowds_a_derby(start, fixture, date, today)
  require makeup.is_makeup_date(before, fixture, date, from) and before.date_of(fixture) is none
  require after.differs_only_in(before, fixture) and after.date_of(fixture) == date
  claim is_sound_plan(start, after, waiting, from, today)

  had_it_at_first(start, before, fixture, date, from)
  prove every other in waiting { is_left_or_made_up(start, after, other, from) } by {
    spoils_no_other(before, after, fixture, date, other)
  }

  spares_derbies(start, before, after, fixture, date, today)
}

// Booking a match that crowds no derby leaves each held day as free and as rested as it was.
proof fn spares_derbies(
  start: Season,
  before: Season,
  after: Season,
  fixture: Fixture,
  date: Date,
  today: Date,
) {
  require identical(before.league, start.league) and keeps_held_days(start, before, today)
  require after.differs_only_in(before, fixture) and after.date_of(fixture) == date
  require is_waiting(before, fixture) and not crowds_a_derby(start, fixture, date, today)
  claim keeps_held_days(start, after, today)
}

// Booking matches only takes makeup dates away from the rest.
proof fn had_it_at_first(start: Season, now: Season, fixture: Fixture, date: Date, from: Date) {
  require identical(now.league, start.league)
    and now.statuses.get(fixture) == start.statuses.get(fixture)
  require every other, status in start.statuses {
    status is :postponed(_) or now.statuses.get(other) == status
  }

  require makeup.is_makeup_date(now, fixture, date, from)
  claim makeup.is_makeup_date(start, fixture, date, from)
}

// A match that's clear of the others, and rested from them, leaves them clear and rested too.
proof fn spoils_no_other(
  before: Season,
  after: Season,
  fixture: Fixture,
  date: Date,
  other: Fixture,
) {
  require after.differs_only_in(before, fixture) and after.date_of(fixture) == date
  require before.is_free(fixture, date) and before.leaves_rest(fixture, date)
  claim after.is_free(fixture, date) and after.leaves_rest(fixture, date)
  claim if other != fixture and before.date_of(other) is some(held) {
    if before.is_free(other, held) and before.leaves_rest(other, held) {
      after.is_free(other, held) and after.leaves_rest(other, held)
    }
  }
}
