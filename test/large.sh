#!/bin/sh
# Builds a season for 8 divisions and 156 teams, and checks the saved file with awk, which shares no
# code with the program.
set -eu

awk 'BEGIN {
  print "dates: 2027-08-07 to 2028-05-27 weekly"
  print "blocked: 2027-12-25"
  for (d = 0; d < 8; d++) {
    print "division: D" d
    # The first eight teams of each division share grounds with those of another.
    for (t = 0; t < 20 - d % 2; t++) print "team: " d "_" t " at G" (t < 8 ? d - d % 2 : d) "_" t
    print "closed: G" d "_10 on 2027-10-02 to 2027-10-09"
    print "derby: " d "_11 v " d "_12 on 2028-01-01"
  }
}' > league.txt

"$PROGRAM" make league.txt --save season.csv > made
"$PROGRAM" show league.txt season.csv > shown
cmp made shown

awk -F, '
  function wrong(what) { print what ": " $0; failed = 1 }
  NR == 1 { next }
  busy[$2, $3]++ { wrong("a team is booked twice") }
  $5 == "bye" { byes[$3]++; next }
  {
    split($3, home, "_"); split($4, away, "_")
    ground = (home[2] < 8 ? home[1] - home[1] % 2 : home[1]) "_" home[2]
    matches++
    if (home[1] != away[1] || $3 == $4 || met[$3, $4]++) wrong("not a new match of one division")
    if ($2 == "" || $2 == "2027-12-25") wrong("no date, or a blocked one")
    if (busy[$2, $4]++) wrong("a team is booked twice")
    if (used[$2, ground]++) wrong("a ground is booked twice")
    if (home[2] == 10 && $2 >= "2027-10-02" && $2 <= "2027-10-09") wrong("the ground is closed")
    if (home[2] == 11 && away[2] == 12 && $2 != "2028-01-01") wrong("a derby has moved")
  }
  END {
    if (matches != 4 * 20 * 19 + 4 * 19 * 18) wrong("matches are missing")
    for (d = 0; d < 8; d++) for (t = 0; t < 20 - d % 2; t++) {
      if (byes[d "_" t] != 2 * (d % 2)) wrong("unequal byes")
    }
    exit failed
  }' season.csv
