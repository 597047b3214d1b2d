# League Fixture Maker

This is a command for the secretary of a league. You write down the teams, their grounds and the playing
dates, and it builds a season in which everyone in each division meets everyone else at home and away. It
works around shared grounds, closures, blocked dates and derbies, and keeps spells at home or away short.
When matches are called off, it finds new dates for them.

## Making a season

First run `stet build`, which writes the program to tmp/main. Then describe your league in a text file.
This one is [examples/small.txt](examples/small.txt):

```text
dates: 2027-09-04 to 2027-10-09 weekly
spare: 2027-10-16, 2027-10-23

division: Village
team: Ash at Mill Lane
team: Birch at The Rec
team: Cedar at Mill Lane

closed: The Rec on 2027-09-18
```

The `make` command builds a season and prints it, by date and by team. With `--save`, it also writes the
season to a file, which the other commands work on. It never overwrites a file, so remove tmp/season.csv
if you want to try this a second time.

```console
$ tmp/main make examples/small.txt --save tmp/season.csv
6 of 6 matches have a date.
Mill Lane is shared by Ash and Cedar.

BY DATE

Sat 2027-09-04
  Village  round 1  Cedar v Ash  Mill Lane
  Village  round 1  Bye: Birch

Sat 2027-09-11
  Village  round 2  Birch v Cedar  The Rec
  Village  round 2  Bye: Ash

Sat 2027-09-18
  Village  round 3  Ash v Birch  Mill Lane
  Village  round 3  Bye: Cedar

Sat 2027-09-25
  Village  round 4  Cedar v Birch  Mill Lane
  Village  round 4  Bye: Ash

Sat 2027-10-02
  Village  round 5  Birch v Ash  The Rec
  Village  round 5  Bye: Cedar

Sat 2027-10-09
  Village  round 6  Ash v Cedar  Mill Lane
  Village  round 6  Bye: Birch

BY TEAM

Ash (Village): 2 home, 2 away, 2 byes, longest spell 1
  Sat 2027-09-04  round 1  away  Cedar  Mill Lane
  Sat 2027-09-11  round 2  bye
  Sat 2027-09-18  round 3  home  Birch  Mill Lane
  Sat 2027-09-25  round 4  bye
  Sat 2027-10-02  round 5  away  Birch  The Rec
  Sat 2027-10-09  round 6  home  Cedar  Mill Lane

Birch (Village): 2 home, 2 away, 2 byes, longest spell 2
  Sat 2027-09-04  round 1  bye
  Sat 2027-09-11  round 2  home  Cedar  The Rec
  Sat 2027-09-18  round 3  away  Ash    Mill Lane
  Sat 2027-09-25  round 4  away  Cedar  Mill Lane
  Sat 2027-10-02  round 5  home  Ash    The Rec
  Sat 2027-10-09  round 6  bye

Cedar (Village): 2 home, 2 away, 2 byes, longest spell 1
  Sat 2027-09-04  round 1  home  Ash    Mill Lane
  Sat 2027-09-11  round 2  away  Birch  The Rec
  Sat 2027-09-18  round 3  bye
  Sat 2027-09-25  round 4  home  Birch  Mill Lane
  Sat 2027-10-02  round 5  bye
  Sat 2027-10-09  round 6  away  Ash    Mill Lane

UNRESOLVED

Nothing. Every match has a date.
```

Any match that couldn't be fitted in is listed under UNRESOLVED, with the reason. Check the shared grounds
at the top too, since a misspelled ground counts as a different one.

The same league and seed always give the same season. To see others, add `--seed 2`, `--seed 3` and so on,
and save the one that you like. The search isn't exhaustive, so another seed may also fit in a match that
was left out.

To print a saved season again, run `tmp/main show examples/small.txt tmp/season.csv`. If you've changed the
league since, say by adding a closure, `show` lists the matches that are hit by it.

[examples/league.txt](examples/league.txt) is a larger league to start from, and
[The league file](#the-league-file) explains every kind of line.

## What you can rely on

The compiler has proved these rules for every league and season, once the files have been read:

- No team or ground is booked twice on one day.
- No match is booked on a blocked date, at a closed ground, or when one of its teams is unavailable.
- Each pair in a division is booked once at each home, or the missing match is listed as unresolved.
- In a new season, everyone in an odd division has two byes, and each derby is on its day or has no date.
- Every makeup date that's offered can be booked, and leaves both teams their rest.

Other things are only tested. They include reading and saving the files, matching names to teams and
grounds, the printed words, and how good the season is: how many matches fit, how short the spells are, and
how evenly the rounds are spread. [What's proved and what's tested](#whats-proved-and-whats-tested) has
the full lists.

## When matches are called off

These examples follow on from the one above, in order. They use `--today` so that they print the same on
any day. If you leave it out, the program goes by the computer's local date.

**To call off one match,** use `postpone`, and name the home team first. It lists the makeup dates, on
which the match could be played instead. Put a name in quotes if it has a space, as in `"Deal Town"`.

```console
$ tmp/main postpone examples/small.txt tmp/season.csv Ash Birch --today 2027-09-17
Ash v Birch (Village) was postponed from Sat 2027-09-18.
  Makeup dates:
    Sat 2027-10-16, Sat 2027-10-23
```

When the clubs have agreed on a day, book it with `rebook`.

```console
$ tmp/main rebook examples/small.txt tmp/season.csv Ash Birch 2027-10-16 --today 2027-09-17
Ash v Birch is now on Sat 2027-10-16.
```

**To call off a whole day,** use `washout`. If only one ground is unfit, add `--ground GROUND`.

```console
$ tmp/main washout examples/small.txt tmp/season.csv 2027-09-25
Cedar v Birch (Village) was postponed from Sat 2027-09-25.
```

**To find dates for all the waiting matches,** use `catchup`. A match is waiting if it's postponed or has
never had a date. The command prints a plan, and only books it if you add `--save`. It lists a waiting
derby, but leaves you to rebook it.

```console
$ tmp/main catchup examples/small.txt tmp/season.csv --today 2027-09-25
Cedar v Birch (Village): Sat 2027-10-23
Planned 1 of 1. Nothing is saved without --save.
$ tmp/main catchup examples/small.txt tmp/season.csv --today 2027-09-25 --save
Cedar v Birch (Village): Sat 2027-10-23
Rebooked 1 of 1.
```

**To keep the day but play at the visitors' ground,** use `switch`. The match and its return trade dates
and rounds. Name the match as it stands now, with the home team first.

```console
$ tmp/main switch examples/small.txt tmp/season.csv Birch Ash --today 2027-10-01
Ash v Birch is now on Sat 2027-10-02, at Mill Lane.
Birch v Ash is now on Sat 2027-10-16, at The Rec.
```

## The finer rules

A match is *booked* if it has a date that it can be played on. If an edit to either file puts a match on a
day when it can't be played, it's *clashing* instead. A clashing match keeps its row in the season file, so
that file can still have two matches at one ground on one day.

### The league file

| Line | Meaning |
|-|-|
| `dates: DATES` | These are the playing dates. A division of 9 or 10 teams needs at least 18. |
| `spare: DATES` | These further dates are for makeups only. |
| `blocked: DATES` | Nobody plays on these, whatever the other lines say. |
| `rest: N` | A makeup date needs N clear days from both teams' other matches. N is 0 to 6, and 0 by default. Give this line once at most. |
| `division: NAME` | This begins a division. The four kinds of line above come before the first one. |
| `team: NAME at GROUND` | This adds a team to that division. Teams that name the same ground share it. |
| `closed: GROUND on DATES` | The ground can't be used. Put this below a team that plays there. |
| `unavailable: TEAM on DATES` | The team can't play, at home or away. Put this below that team. It may repeat. |
| `derby: HOME v AWAY on DATE` | This match has to be on that day, which needn't be a playing date. Put this below both teams. |

DATES is one or more of these, with commas between them:

- one day, as in `2027-09-04`
- every day of a period, as in `2027-12-20 to 2028-01-02`
- every seventh day, as in `2027-09-04 to 2028-04-29 weekly`

The season runs from the earliest to the latest date on the `dates:` and `spare:` lines. **If a day or a
period on any other line lies wholly more than 60 days outside that, every command refuses the league,**
and gives the line's number. That catches most wrong years.

Wherever names are compared, only their letters and digits count, in any case. So `St. Mary's` and
`ST MARYS` are one ground, which is printed as it was first spelled. So are `Pitch 1-2` and `Pitch 12`.
Accents count, but an i is the same with or without its dot. A name with no letter or digit is refused.

**Two spellings that differ by a letter, a digit or an accent are two grounds,** as `St Mary's` and
`Saint Mary's` are. So check the shared grounds at the top of the report.

On any line, a `#` begins a comment that runs to the end of the line, unless a digit (0 to 9) comes
directly after it. So `Pitch #2 # muddy` is the ground `Pitch #2`. A line that begins with `#` is a
comment whatever follows. The season file and the command line have no comments.

**A name can only have a `#` directly before a digit.** `team: Eagles #A at Hill Top` is refused, and
`Pitch #A` and `Pitch # 2` are both the ground `Pitch`. Put a space after a comment's `#`, since
`Mill Lane #2nd team` is a different ground from `Mill Lane`.

### The season file

The season file is CSV, with the columns `round,date,home,away,status`. You may edit it, so long as the
dates stay in the form 2027-09-04. A match that couldn't be fitted in has no date.

The status is empty for an ordinary match. It's `bye` for a row with no away team, and `postponed` for a
match that was called off, whose row keeps the date that it lost. The status ignores case, and is saved in
lower case.

A row of five cells that are all empty or only spaces, such as `,,,,`, is skipped, and is left out when the
file is next saved.

### How `make` chooses a season

If the league has no closure, absence, derby or shared ground, a division with dates to spare opens on the
first unblocked playing date and ends on the last. The gaps between its rounds, counted in those dates,
differ by one at most. Any other league stays near to that, but dating every match and keeping spells
short come first. So a derby, or a match that has to move, may be played apart from the rest of its round.

Where `make` has finished more than one season, it keeps the better, which is settled in this order:

1. More matches have a date.
2. The longest spell at home or away is shorter. Two in a row counts as no worse than one.
3. Fewer teams have three or more in a row. Each team counts once.
4. Its rounds are the evenly spread ones.

On four cores, the search takes under a second for 40 teams, and about 8 seconds for 8 divisions of 20. It
takes about 20 if that many teams are so short of grounds that hundreds of matches can't be fitted in. With
dates to spare, it searches again if an even spread leaves a match out or has three in a row, which takes
up to twice as long.

### Makeup dates, `rebook` and `washout`

The makeup dates are the free playing and spare dates from today on, so a match can be brought forward.
The date that it was postponed from isn't offered, and nor is one that leaves a team short of its `rest:`.

`rebook` gives a date to a match that's waiting or clashing. It accepts any free day from today on, even
one that wasn't offered.

`washout` calls off every match that's down for its date, whether that's past or future. That includes a
derby or a clashing match.

### Plans

A plan uses makeup dates from a week after today, or from `--from DATE`. It keeps the `rest:` between its
own matches too.

Matches queue by the date that they lost, and those that never had one come last. After that, they go by
the home team's place in the league file, and then by the away team's. The best plan gives the most matches
a date, and then gives the earliest dates to the front of the queue.

With up to eight waiting, not counting derbies, you get the best plan. With more it may fall short, but it
leaves out no match that would fit as the plan stands, or by moving one other match of the plan. Planning
300 waiting matches in 8 divisions of 20 takes about a second at most.

A plan doesn't use a date that a waiting match lost at that match's ground. If no match is still down for
that date before the plan, it doesn't use it at any ground. **The date is forgotten once those matches are
rebooked,** so add a `blocked:` or `closed:` line if later plans should avoid it too.

A waiting derby holds the day in its `derby:` line, if `rebook` would accept it there and it isn't the date
that it lost. The plan works round it as if it were booked, `rest:` included.

Lost and held days only narrow a plan's choice. They're still listed as makeup dates, and `rebook` still
accepts them.

### Switches

A switch works on a derby, whose `derby:` line you change yourself, and on a match that's clashing because
its ground is closed. It ignores `rest:`. If the return match is waiting for a date, the named match waits
in its place.

A switch is refused if the named match is waiting, or if either match is down for a day before today. It's
also refused if either can't be played on its new date, as when that ground is closed or taken. If only
the return's date is no good, postpone the return match and then switch.

### Exit codes

| Code | Meaning |
|-|-|
| 0 | All is well. |
| 1 | `make` or `show` lists something as unresolved, or a plan leaves a match waiting. |
| 2 | The command was refused, or a file couldn't be read or saved. |
| 3 | Output was lost. |
| 141 | Output went to a pipe that was closed, as by `\| head`. |

## What's proved and what's tested

The proofs start from what was read from the two files, and stop before a season is turned into CSV or
a paragraph is worded. They're about commands that finish, and don't rule out a crash. Nor do they say
that a bye, or any match but a derby, gets a date.

### Proved of any season

- A season that's printed or saved has the grounds, closures, blocked dates, unavailable teams, rest
  and derbies of the league that was read.
- No team or ground is booked twice on one day.
- No match is booked on a blocked date, at a closed ground, or when one of its teams is unavailable.
- Each pair in a division is booked once at each home, or that match is on the unresolved list.
- That list has just the waiting matches, the clashing ones and the derbies on the wrong day. Each gets a
  paragraph under UNRESOLVED, and so does each division with unequal byes.
- Once the command line has been accepted, a command that's refused, or can't read or save a file,
  exits with 2.
- Unless they end with code 2, 3 or 141, `make` and `show` print a report that ends with those
  paragraphs, and exit with 1 if there's any such match or division, and with 0 if there's none.
- `make` saves no season but the one that it has just made.
- The makeup dates are exactly the free playing and spare dates from today on that leave both teams
  their rest, earliest first, other than the date that the match was postponed from. A waiting or
  clashing match can be rebooked on any of them, or on any other date that's free and hasn't passed.
- Any match that has a date can be postponed, and the date that it lost is kept.
- Postponing or rebooking a match changes no other match, no round and no bye.
- A switch trades the dates and rounds of a match and its return, or changes nothing. It changes no other
  match and no bye, and every team has the same opponents on the same days and in the same rounds.
- A switch is accepted exactly when the named match is down for a day that hasn't passed and is free at
  the other ground, and its return is either waiting or down for a different day of which the same is true.
- A washout postpones exactly the matches that are down for its date, or just those at the ground that
  it names, and keeps the date that they lost. It changes no other match, no round and no bye.
- A plan's queue has exactly the waiting matches. A plan changes no other match, and no derby, round or bye.
- `catchup` writes nothing without `--save`, and with it saves the season whose plan it prints. Unless it
  ends with code 2, 3 or 141, it exits with 1 if a match in its queue is left waiting, and with 0 if not.

### Proved of a new season

- Every match is in a round, and no team has two matches in one round.
- Everyone in an odd division has two byes, in different rounds, and nobody in an even one has any.
  A team has no match in the round of its bye, or on the bye's date if it has one.
- Each derby is on its day, unless that day is blocked, its ground is closed, one of its teams is
  unavailable, or a derby higher in the file has one of its teams or its ground that day. Then it has
  no date.
- Moving matches to make room for another never leaves one of them without a date.
- It's one of the seasons that `make` finished, and none of the others gives more matches a date. Nor is any
  of them better by the rest of the order above, as `make` measures it. That measuring is only tested.

### Checked on every run of `catchup`

`catchup` would crash rather than print or save a bad plan. It checks that each date in the plan is one of
that match's makeup dates, isn't ruled out as a lost or a held day, and is accepted by `rebook` after those
before it. Of a plan that passes, these things are proved:

- None of its matches clashes with any other, and their teams have their rest.
- It uses no lost day.
- A derby that held its day can still be rebooked there, and isn't left short of rest by the plan.

### Only tested

- Each command applies the rules above to the dates and the ground that you typed, `--today` included.
- `postpone`, `rebook` and `washout` save the change that they report. It's proved that they save no change
  to any other match.
- `make` prints the season that it saves, and `show` prints the one in the file.
- A new season uses only playing dates, except for derbies.
- The league file is read as described, with its comments and its 60-day limit. The season file is read and
  saved correctly, even with a crash or with two commands at once.
- Names are matched to the right teams and grounds. That decides which teams share a ground, and which
  match a command is about.
- Today is the computer's local date if `--today` is left out, and a plan begins on the right date.
- A switch that's refused gives the right reason, and names the earlier day if both have passed.
- A washout's list and a plan's queue are in the right order.
- The search for a plan is offered every makeup date but the lost and the held days.
- A plan for up to eight is the best one, which is compared with trying every plan. A longer one leaves out
  no match that would fit by moving at most one other.
- The printed words, dates, grounds and spells agree with generated seasons, both new and edited.
- `make` measures a finished season by its longest spell, its teams with three in a row and its even
  spread, in that order. On generated leagues, it keeps the season that a plain count puts first.
- Rounds are evenly spread with nothing in the way, and nearly so with one thing in the way.
- The search finds short spells and few clashes. On generated leagues, its score agrees with a plain count,
  and ends no worse than the opening draw's. No match but a derby is left out while a playing date other
  than a bye's is free for it. Rearranging never leaves more matches without a date, and only makes the
  longest spell longer, beyond two in a row, if that fits more of them in.
