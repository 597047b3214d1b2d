# League Fixture Maker

Builds a season in which everyone in each division meets everyone else at home and away, around
shared grounds, closures, blocked dates and derbies. It keeps spells at home or away short, prints
the season by date and by team, lists what it couldn't fit, and finds makeup dates.

## Running it

Build it with `stet build`, which writes the program to tmp/main.

    tmp/main make examples/league.txt
    tmp/main make examples/league.txt --seed 2
    tmp/main make examples/league.txt --save tmp/season.csv
    tmp/main postpone examples/league.txt tmp/season.csv Fenwick "Deal Town" --today 2027-09-01
    tmp/main rebook examples/league.txt tmp/season.csv Fenwick "Deal Town" 2027-12-04 --today 2027-09-01
    tmp/main switch examples/league.txt tmp/season.csv Fenwick "Deal Town" --today 2027-09-01
    tmp/main washout examples/league.txt tmp/season.csv 2027-09-11
    tmp/main catchup examples/league.txt tmp/season.csv --today 2027-09-11
    tmp/main catchup examples/league.txt tmp/season.csv --today 2027-09-11 --save
    tmp/main show examples/league.txt tmp/season.csv

- `make` builds a season and prints it. The same league and seed give the same season, so try a few
  seeds and save the one you like. It never overwrites a file.
- `postpone` calls a match off and lists its makeup dates. Name the home team first.
- `rebook` gives a date to a match that's postponed, clashing or without one.
- `switch` keeps a match's day but plays it at the visitors' ground: the match and its return trade dates
  and rounds. Name the match as it stands now, home team first.
- `washout` calls off every match that's down for a date, past or future, even a derby or a clashing
  match. With `--ground GROUND`, it only calls off those at that ground.
- `catchup` plans dates for all the waiting matches, which are those that are postponed or never had a
  date. With `--save`, it books that plan. It lists a waiting derby, but leaves you to rebook it.
- `show` prints a saved season. If you've added a closure since, say, it lists the matches hit by it.

If the league has no closure, absence, derby or shared ground, a division with dates to spare opens on the
first unblocked playing date and ends on the last. The gaps between its rounds, counted in those dates,
differ by one at most. Any other league stays near to that, but dating every match and keeping spells
short come first. So a derby, or a match that has to move, may be played apart from the rest of its round.

Where `make` has finished more than one season, it keeps the better, which is settled in this order:

1. More matches have a date.
2. The longest spell at home or away is shorter. Two in a row counts as no worse than one.
3. Fewer teams have three or more in a row. Each team counts once.
4. Its rounds are the evenly spread ones.

The makeup dates are the free playing and spare dates from today on, so a match can be brought forward.
The date that it was postponed from isn't offered, and nor is one that leaves a team short of its
`rest:`, but `rebook` accepts those. Leave out `--today` to go by the computer's local date.

A switch works on a derby, whose `derby:` line you change yourself, and on a match that's clashing
because its ground is closed. It ignores `rest:`. If the return match is waiting for a date, the named
match waits in its place. A switch is refused if the named match is waiting, if either is down for a day
before today, or if either can't be played on its new date, as when that ground is closed or taken. If
only the return's date is no good, postpone the return match and then switch.

A plan uses makeup dates from a week after today, or from `--from DATE`, and keeps the `rest:` between
its own matches too. Matches queue by the date that they lost, with those that never had one last, and
then by the home team's place in the league file and the away team's. The best plan gives the most
matches a date, and then the earliest dates to the front of the queue. With up to eight waiting, not
counting derbies, you get the best plan. With more it may fall short, but it leaves out no match that
would fit as the plan stands, or by moving one other match of the plan.

A plan doesn't use a date that a waiting match lost: not at that match's ground, and not at any ground if
no match is still down for that date before the plan. **The date is forgotten once those matches are
rebooked,** so add a `blocked:` or `closed:` line if later plans should avoid it too.

A waiting derby holds the day in its `derby:` line, if `rebook` would accept it there and it isn't the date
that it lost. The plan works round it as if it were booked, `rest:` included. Lost and held days only narrow
a plan's choice: they're still listed as makeup dates, and `rebook` still accepts them.

The exit code is 0 if all is well, 1 if `make` or `show` lists something as unresolved or a plan leaves
a match waiting, 2 if the command was refused or a file couldn't be read or saved, 3 if output was
lost, and 141 if it went to a pipe that was closed, as by `| head`.

## The league file

[examples/league.txt](examples/league.txt) is one to start from.

| Line | Meaning |
|-|-|
| `dates: DATES` | The playing dates. A division of 9 or 10 teams needs at least 18. |
| `spare: DATES` | Further dates, for makeups only. |
| `blocked: DATES` | Nobody plays on these, whatever the other lines say. |
| `rest: N` | A makeup date needs N clear days from both teams' other matches. N is 0 to 6, and 0 by default. Once at most. |
| `division: NAME` | Begins a division. The four kinds of line above come before the first one. |
| `team: NAME at GROUND` | A team in that division. Teams that name the same ground share it. |
| `closed: GROUND on DATES` | The ground can't be used. Put it below a team that plays there. |
| `unavailable: TEAM on DATES` | The team can't play, at home or away. Put it below that team. It may repeat. |
| `derby: HOME v AWAY on DATE` | This match has to be on that day. Put it below both teams. |

DATES is one or more of these, with commas between: a day (`2027-09-04`), every day of a period
(`2027-12-20 to 2028-01-02`), or every seventh day (`2027-09-04 to 2028-04-29 weekly`).

The season runs from the earliest to the latest date on the `dates:` and `spare:` lines. **If a day or a
period on any other line lies wholly more than 60 days outside that, every command refuses the league,**
and gives the line's number. That catches most wrong years.

Wherever names are compared, only their letters and digits count, in any case. So `St. Mary's` and
`ST MARYS` are one ground, which is printed as it was first spelled, and so are `Pitch 1-2` and `Pitch 12`.
Accents count, but an i is the same with or without its dot. A name with no letter or digit is refused.

On any line, a `#` begins a comment that runs to the end of the line, unless a digit (0 to 9) comes
directly after it. So `Pitch #2 # muddy` is the ground `Pitch #2`. A line that begins with `#` is a
comment whatever follows. The season file and the command line have no comments.

**A name can only have a `#` directly before a digit.** `team: Eagles #A at Hill Top` is refused, and
`Pitch #A` and `Pitch # 2` are both the ground `Pitch`. Put a space after a comment's `#`, since
`Mill Lane #2nd team` is a different ground from `Mill Lane`.

## The season file

It's CSV with the columns `round,date,home,away,status`, and you may edit it if the dates stay in the
form 2027-09-04. The status is empty, `bye` (with no away team), or `postponed` (with the date that
was lost). A match that couldn't be fitted in has no date.

The status ignores case, and is saved in lower case. A row of five cells that are all empty or only
spaces, such as `,,,,`, is skipped, and is left out when the file is next saved.

## How sure is it?

Here a match is *booked* if it has a date that it can be played on. If an edit to either file puts a match
on a day when it can't be played, it's *clashing* instead. It keeps its row in the season file, so that file
can still have two matches at one ground on one day.

**Proved,** of any season:
- A season that's printed or saved has the grounds, closures, blocked dates, unavailable teams, rest
  and derbies of the league that was read.
- No team or ground is booked twice on one day.
- No match is booked on a blocked date, at a closed ground, or when one of its teams is unavailable.
- Each pair in a division is booked once at each home, or that match is on the unresolved list.
- That list has just the waiting matches, the clashing ones and the derbies on the wrong day. Each gets a
  paragraph under UNRESOLVED, and so does each division with unequal byes.
- Once the command line has been accepted, a command that's refused, or can't read or save a file,
  exits with 2.
- Unless they end with code 2, 3 or 141, `make` and `show` print a report that ends with those
  paragraphs, and exit with 1 if there's any such match or division, and with 0 if there's none.
- `make` saves no season but the one that it has just made.
- The makeup dates are exactly the free playing and spare dates from today on that leave both teams
  their rest, earliest first, other than the date that the match was postponed from. A waiting or
  clashing match can be rebooked on any of them, or on any other date that's free and hasn't passed.
- Any match that has a date can be postponed, and the date that it lost is kept.
- Postponing or rebooking a match changes no other match, no round and no bye.
- A switch trades the dates and rounds of a match and its return, or changes nothing. It changes no other
  match and no bye, and every team has the same opponents on the same days and in the same rounds.
- A switch is accepted exactly when the named match is down for a day that hasn't passed and is free at
  the other ground, and its return is either waiting or down for a different day of which the same is true.
- A washout postpones exactly the matches that are down for its date, or just those at the ground that
  it names, and keeps the date that they lost. It changes no other match, no round and no bye.
- A plan's queue has exactly the waiting matches. A plan changes no other match, and no derby, round or bye.
- `catchup` writes nothing without `--save`, and with it saves the season whose plan it prints. Unless it
  ends with code 2, 3 or 141, it exits with 1 if a match in its queue is left waiting, and with 0 if not.

**Checked on every run** of `catchup`, which would crash rather than print or save a bad plan: each
date in the plan is one of that match's makeup dates, isn't ruled out as a lost or a held day, and is
accepted by `rebook` after those before it. If a plan passes, it's proved that none of its matches clashes with
any other, and that their teams have their rest. So is that it uses no lost day, and that a derby which held
its day can still be rebooked there, and isn't left short of rest by the plan.

**Proved,** of a new season:
- Every match is in a round, and no team has two matches in one round.
- Everyone in an odd division has two byes, in different rounds, and nobody in an even one has any.
  A team has no match in the round of its bye, or on the bye's date if it has one.
- Each derby is on its day, unless that day is blocked, its ground is closed, one of its teams is
  unavailable, or a derby higher in the file has one of its teams or its ground that day. Then it has
  no date.
- Moving matches to make room for another never leaves one of them without a date.
- It's one of the seasons that `make` finished, and none of the others gives more matches a date. Nor is any
  of them better by the rest of the order above, as `make` measures it. That measuring is only tested.

The proofs start from what was read from the two files, and stop before a season is turned into CSV or
a paragraph is worded. They're about commands that finish, and don't rule out a crash. Nor do they say
that a bye, or any match but a derby, gets a date.

**Only tested:**
- That each command applies the rules above to the dates and the ground that you typed, `--today` included.
- That `postpone`, `rebook` and `washout` save the change that they report. It's proved that they save no
  change to any other match.
- That `make` prints the season that it saves, and `show` prints the one in the file.
- That a new season uses only playing dates, except for derbies.
- Reading the league file, with its comments and its 60-day limit, and reading and saving the season file
  (with crashes, and two commands at once).
- Matching names to teams and grounds, and so which teams share a ground, and which match a command is
  about. Two spellings that differ by a letter, a digit or an accent, such as `St Mary's` and `Saint Mary's`,
  are two grounds. So check the shared ones at the top of the report.
- That today is the computer's local date, if `--today` is left out, and the date that a plan begins on.
- Which reason is given for refusing a switch, and which day is named if both have passed.
- The order of a washout's list and of a plan's queue.
- That the search for a plan is offered every makeup date but the lost and the held days.
- That a plan for up to eight is the best one, which is compared with trying every plan, and that a longer
  one leaves out no match that would fit by moving at most one other.
- The printed words, dates, grounds and spells, which are compared with generated seasons, both new and
  edited.
- How `make` measures a finished season: its longest spell, its teams with three in a row and its even
  spread, in that order. On generated leagues, it keeps the season that a plain count puts first.
- That rounds are evenly spread with nothing in the way, and nearly so with one thing in the way.
- The search for short spells and few clashes. On generated leagues, its score agrees with a plain count
  and ends no worse than the opening draw's, and no match but a derby is left out while a playing date is
  free for it, other than a bye's. Rearranging never leaves more matches without a date, and only makes
  the longest spell longer, beyond two in a row, if that fits more of them in.

That search isn't exhaustive, so another seed may fit in a match that's listed as unresolved. On four
cores it takes under a second for 40 teams, and about 8 seconds for 8 divisions of 20, or about 20 if
that many teams are so short of grounds that hundreds of matches can't be fitted in. With dates to spare, it
searches again if an even spread leaves a match out or has three in a row, which takes up to twice as long.
Planning 300 waiting matches in 8 divisions of 20 takes about a second at most.
