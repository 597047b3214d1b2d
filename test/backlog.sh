#!/bin/sh
# Washes out four Saturdays in 8 divisions of 20, plans the 320 matches within ten seconds, and then
# switches a match. The saved file is checked with awk and sed, which share no code with the program.
set -eu

awk 'BEGIN {
  print "dates: 2027-08-07 to 2028-04-22 weekly"
  print "spare: 2027-08-07 to 2030-08-07"
  print "rest: 2"
  for (d = 0; d < 8; d++) {
    print "division: D" d
    for (t = 0; t < 20; t++) print "team: " d "_" t " at G" d "_" t
    print "unavailable: " d "_3 on 2027-09-05 to 2027-09-10"
  }
}' > league.txt

calendar='
  BEGIN {
    split("31 28 31 30 31 30 31 31 30 31 30 31", length_of, " ")
    for (y = 2027; y <= 2030; y++) for (m = 1; m <= 12; m++) {
      for (d = 1; d <= length_of[m] + (m == 2 && y == 2028); d++) {
        date[++n] = sprintf("%d-%02d-%02d", y, m, d)
        number[date[n]] = n
      }
    }
  }'

# The circle method, since `make` takes much longer than what is being tested.
awk "$calendar"'
  BEGIN {
    print "round,date,home,away,status"
    for (d = 0; d < 8; d++) for (r = 0; r < 38; r++) for (i = 0; i < 10; i++) {
      a = d "_" (i ? (r + i) % 19 : 19); b = d "_" (r + 19 - i) % 19
      print r + 1 "," date[number["2027-08-07"] + 7 * r] "," (r < 19 ? a "," b : b "," a) ","
    }
  }' > before.csv

cp before.csv season.csv
for wet in 2027-08-07 2027-08-14 2027-08-21 2027-08-28; do
  "$PROGRAM" washout league.txt season.csv $wet > called_off
  [ "$(wc -l < called_off)" -eq 80 ]
done

timeout 10 "$PROGRAM" catchup league.txt season.csv --today 2027-08-29 > planned
timeout 10 "$PROGRAM" catchup --save league.txt season.csv --today 2027-08-29 > rebooked
[ "$(tail -n 1 rebooked)" = "Rebooked 320 of 320." ]
[ "$(sed '$d' planned)" = "$(sed '$d' rebooked)" ]

awk -F, "$calendar"'
  function wrong(what) { print what ": " $0; failed = 1 }
  FNR == 1 { next }
  NR == FNR { was[$3, $4] = $0; round[$3, $4] = $1; next }
  {
    matches++
    if ($1 != round[$3, $4] || $5 != "") wrong("the round has changed, or the match is still off")
    if ($1 > 4 && $0 != was[$3, $4]) wrong("another match has moved")
    if ($1 <= 4 && $2 < "2027-09-05") wrong("the clubs have no notice")
    if ($2 >= "2027-09-05" && $2 <= "2027-09-10" && ($3 ~ /_3$/ || $4 ~ /_3$/)) wrong("unavailable")
    for (day = number[$2]; day <= number[$2] + 2; day++) {
      if (busy[day, $3]++ || busy[day, $4]++) wrong("a team is short of rest")
    }
  }
  END {
    if (matches != 8 * 20 * 19) wrong("matches are missing")
    exit failed
  }' before.csv season.csv

# A switch in a season of this size turns round the names in two rows, and changes no other.
sed 's/,0_19,0_10,/,*,/; s/,0_10,0_19,/,0_19,0_10,/; s/,\*,/,0_10,0_19,/' season.csv | sort > expected
timeout 10 "$PROGRAM" switch league.txt season.csv 0_19 0_10 --today 2027-08-29 > switched
[ "$(head -n 1 switched)" = "0_10 v 0_19 is now on Sat 2027-10-16, at G0_10." ]
sort season.csv | cmp - expected
