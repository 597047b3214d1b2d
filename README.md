# League Fixture Maker

Builds a season in which everyone in each division meets everyone else at home and away, around
shared grounds, closures, blocked dates and derbies. It keeps spells at home or away short, prints
the season by date and by team, lists what it couldn't fit, and finds makeup dates.

## Running it

Build it with `stet build`, which writes the program to tmp/main.

    tmp/main make examples/league.txt
    tmp/main make examples/league.txt --seed 2
    tmp/main make examples/league.txt --save tmp/season.csv
    tmp/main postpone examples/league.txt tmp/season.csv Fenwick "Deal Town" --today 2027-09-01
    tmp/main rebook examples/league.txt tmp/season.csv Fenwick "Deal Town" 2027-12-04 --today 2027-09-01
    tmp/main show examples/league.txt tmp/season.csv

- `make` builds a season and prints it. The same league and seed give the same season, so try a few
  seeds and save the one you like. It never overwrites a file.
- `postpone` calls a match off and lists its makeup dates. Name the home team first.
- `rebook` gives a date to a match that's postponed, clashing or without one.
- `show` prints a saved season. If you've added a closure since, say, it lists the matches hit by it.

Makeups can't be in the past. Leave out `--today` to go by the computer's date.

The exit code is 0 if all is well, 1 if `make` or `show` lists something as unresolved, 2 if the
command was refused or a file couldn't be read or saved, and 3 if output was lost.

## The league file

[examples/league.txt](examples/league.txt) is one to start from. A line that begins with # is a comment.

| Line | Meaning |
|-|-|
| `dates: DATES` | The playing dates. A division of 9 or 10 teams needs at least 18. |
| `spare: DATES` | Further dates, for makeups only. |
| `blocked: DATES` | Nobody plays on these, whatever the other lines say. |
| `division: NAME` | Begins a division. The three kinds of line above come before the first one. |
| `team: NAME at GROUND` | A team in that division. Teams that name the same ground share it. |
| `closed: GROUND on DATES` | The ground can't be used. Put it below a team that plays there. |
| `derby: HOME v AWAY on DATE` | This match has to be on that day. Put it below both teams. |

DATES is one or more of these, with commas between: a day (`2027-09-04`), every day of a period
(`2027-12-20 to 2028-01-02`), or every seventh day (`2027-09-04 to 2028-04-29 weekly`).

## The season file

It's CSV with the columns `round,date,home,away,status`, and you may edit it if the dates stay in the
form 2027-09-04. The status is empty, `bye` (with no away team), or `postponed` (with the date that
was lost). A match that couldn't be fitted in has no date.

## How sure is it?

**Proved,** of the season as the program holds it:
- No team or ground is booked twice on one day.
- No match is booked on a blocked date or at a closed ground.
- Each pair in a division has one date at each home, or that match is on the unresolved list.
- The makeup dates are exactly the free playing and spare dates from today on, leaving out those up to
  the date that the match was postponed from. Rebooking a match without a date accepts each of them.
- Postponing or rebooking a match changes no other match.

**Checked each time a season is made:** everyone in an odd division is given two byes, and each derby
is on its day or has no date.

**Only tested:** reading the league file, reading and saving the season file (with crashes, and two
commands at once), the printed text, that a bye in a new season is a day off, and the search for short
spells and few clashes. That search isn't exhaustive, so another seed may fit in a match that's listed
as unresolved. On four cores it takes under a second for 40 teams, and about 7 seconds for 8 divisions
of 20.
