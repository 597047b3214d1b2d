// A spell is a team's run of matches at home, or away. A bye doesn't end one.
import time { Date }

// A match that one team has a date for. The functions here take a team's in order of date.
pub data Appearance { date: Date, is_home: Bool }

pub Appearance is Ordered

// A spell of up to this many matches isn't a long one.
const tolerated_length = 2

// How many matches too long a spell of this length is.
pub fn excess(length: Int) -> Int { max(length - tolerated_length, 0) }

pub fn longest(appearances: [Appearance]) -> Int {
  var length = 0
  for spell in appearances.chunks_by(each => each.is_home) { length = max(length, spell.size) }
  length
}

// The length of the spell that one more match would be in.
pub fn length_with(appearances: [Appearance], added: Appearance) -> Int {
  var start = appearances.partition_point(each => each.date < added.date)
  var end = start
  while start > 0 and appearances[start - 1].is_home == added.is_home { start -= 1 }
  while end < appearances.size and appearances[end].is_home == added.is_home { end += 1 }
  end - start + 1
}
