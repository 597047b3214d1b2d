import ./helpers { week }

// A letter for each week: H for home, A for away, and - for no match.
fn weekly(letters: Str) -> List<Appearance> {
  var found = List<Appearance>()
  for number, letter in letters.bytes {
    if letter != '-' {
      found.push(Appearance { date: week(number), is_home: letter == 'H' })
    }
  }

  found
}

expect longest([]) == 0
expect longest(weekly("HAAAHH")) == 3
expect longest(weekly("HH-HA")) == 3

expect [0, 1, 2, 3, 5].map(length => excess(length)) == [0, 0, 0, 1, 3]

test "one more match joins the spells on both sides of it" {
  (letters, length) = each(("-----", 1), ("HA-AH", 1), ("AH-AH", 2), ("HH-HA", 4))
  expect length_with(weekly(letters), Appearance { date: week(2), is_home: true }) == length
}
