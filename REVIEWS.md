# Reviews

## 2027-01-07, of 9536c59

One bug, a small one. None was found in `switch`.

### What was tried
- 1,500 drawn leagues with awkward names, each with 30 drawn commands and edits to either file,
  against a separate model of the rules. It compared exit codes, saved rows, makeup dates, the
  unresolved list, a switch's lines, and plans with the best one. About 14,000 of the commands were
  switches. Nothing differed.
- 500 leagues whose derbies, closures and absences were built around a known full season. `make` dated
  every match in all of them, with a longest spell of 2 in 497 and of 3 in the rest.
- Season files that were cut short, doubled, empty, piped or reached through a link, and ones with a
  byte-order mark or other line endings. Fifty `postpone` commands at once, a save that fails, a full
  disk for the output, odd time zones, and the years 0000 and 9999.
- Up to 360 teams, daily dates, and too few dates or grounds. The slowest `make` took 29 seconds, for 8
  divisions of 20 with daily dates and one ground each. Its `catchup` took 0.1.

### Bugs
**1. A ground is booked twice if one spelling of it leaves out a space.** Run `make` on this league:

    dates: 2027-09-04, 2027-09-11
    division: One
    team: Ash at Hill Top
    team: Birch at The Rec
    division: Two
    team: Cedar at Hilltop
    team: Deal at Seaside

- Right answer: Ash and Cedar share a ground, so they're at home on different days. NOTES.md says that
  "names ignore case, spacing, …", and README.md warned only of spellings that "differ by a letter or a
  mark". These differ in nothing but case and spacing.
- What it did: it put both Ash v Birch and Cedar v Deal on 2027-09-11, named no shared ground, listed
  nothing as unresolved, and exited with 0. With `closed: Hill Top on 2027-09-11` added, it still has
  Cedar v Deal there that day.
- `Pitch #2` and `Pitch#2` are booked twice too, and so are `Rec - North` and `Rec-North`. Extra spaces
  between words are ignored, as they should be. If that's all that "spacing" was meant to cover, it's
  the rule in NOTES.md that's wrong.

### For the owner to decide
These break no written rule, but could hurt. Each was seen. Cases 1 to 5 use the league and season of
the ticket's first case: Ash, Birch and Cedar, weekly from 2027-09-04 to 2027-10-09, with 2027-10-16
spare, but without its `closed:` line.

1. **A plan can book a day that has just been washed out.** Run `washout` for 2027-09-18 and for
   2027-09-25, and then `catchup --today 2027-09-18 --save`. It books Ash v Birch on 2027-09-25, with no
   warning. Only NOTES.md says to add a `blocked:` line. Should a plan avoid such a day?
2. **A plan can take a waiting derby's day.** Postpone Ash v Birch and Cedar v Ash, add
   `derby: Ash v Birch on 2027-10-16`, and run `catchup --today 2027-09-26 --save`. It gives that day to
   Cedar v Ash, and says of the derby "rebook it yourself", which `rebook` then refuses. Should a waiting
   derby hold its day?
3. **Rows that are lost from the season file pass for matches that never had a date.** Keep just its
   first seven lines. `show` does list three matches, but `catchup --today 2027-09-01 --save` gives each
   a date other than the one that the clubs have, and exits with 0. `show` then finds nothing
   unresolved, though three rounds' numbers and byes are gone. Should a missing row be called that?
4. **A pitch that's closed for weeks can stop a switch.** With
   `closed: Mill Lane on 2027-09-18 to 2027-10-31`, `switch … Ash Birch` is refused for the return's date.
   This is the open question in NOTES.md. Postponing the return first does work.
5. **Giving the same `switch` twice undoes it,** and exits with 0 both times. The second run prints the
   original dates as "is now on". Is that warning enough?
6. **A change of ground rewrites matches that have been played.** In the league of bug 1, make a season
   with Cedar at Fen Road, and then move Cedar to Hill Top. `show --today 2027-10-01` lists Cedar v Deal,
   of 2027-09-11, as clashing, leaves it out of the list by date, and offers a makeup date for it. Should
   a day that has passed be checked at all?
7. **Other near spellings of a ground are booked twice, with exit code 0,** as in bug 1: `St Mary's` and
   `St. Mary's`, or `Mill Lane` and `Mill Lane #2nd team`. README.md warns of both. Should the report
   point out grounds whose names are nearly the same?
8. **A closure "for good" is costly.** Three `closed:` lines that run to 9999-12-31 made a `switch` among
   three teams take 1.4 GB of memory, and 1.4 seconds. Is an open-ended period wanted?

## 2027-01-07, a second review, of 25a8602

One small bug, of the same kind as the one above, which is still open. No lost data, and no panic.

### What was tried
- 3,000 drawn divisions of 2 to 4 teams, with long closures, long absences and derbies. An exact search
  was run on those with a match left out or a spell over 2. It found a full season for 9 that `make` didn't
  (case 1), and spells of 2 for 25 where `make` had 3.
- 500 such leagues of up to 36 teams, with no derbies. In 15, `make` left matches out. In 13 of those, the
  grounds had no room for more, and in the other two, another seed dated every match.
- 6,000 leagues with names that resemble formulas, CSV or the league file's own words. The 5,407 that
  were accepted each came through `make --save`, `show` and two switches unchanged.
- Options in other places and forms, the extreme seeds, odd file names, the two files swapped, empty rows
  above the header with each line ending, and the same seed on 1, 2 and 4 cores.
- Sixty `postpone` commands at once, half of them through a link. Twenty `make --save` at once to one
  name. 300 washouts that were killed at a random moment, which each left the old season or the new.
- One division of 60 (22 seconds), dates that run for 45 years, and 300 waiting matches that all need one
  ground (under a second to plan).

### Bugs
**1. A ground is booked twice if its spellings differ only in some styles of quote or dash, or in the case
of a Turkish i.** Run `make` on this league:

    dates: 2027-09-04, 2027-09-11
    division: One
    team: Ash at Pitch 'A'
    team: Birch at The Rec
    division: Two
    team: Cedar at Pitch "A"
    team: Deal at Seaside

- Right answer: Ash and Cedar share a ground, so they're at home on different days. NOTES.md says that
  "names ignore case, …, and the style of a quote or a dash".
- What it did: it put both Ash v Birch and Cedar v Deal on 2027-09-11, named no shared ground, and exited
  with 0. With `closed: Pitch 'A' on 2027-09-11` added, it still has Cedar v Deal there that day.
- These are booked twice too: `Pitch "A"` with `Pitch „A“` or `Pitch «A»`, `Rec -- North` with
  `Rec – North`, and `Kadıköy` with `KADIKÖY`. Straight and curly quotes of one kind do match.
- A test keeps single and double quotes apart on purpose, and README.md warns of spellings that differ by
  "a mark". So if "style" only meant straight or curly, it's the rule in NOTES.md that says too much.

### For the owner to decide
These could hurt, but aren't plainly wrong. Each was seen. All but 1 and 8 use the league and season that
cases 1 to 5 of the first review do.

1. **`make` can leave out a match that would fit, and other seeds don't help.** Take Ash, Birch, Cedar and
   Deal, with the last two on one ground, and `dates: 2027-09-04 to 2027-11-20 weekly`. Cedar is
   unavailable up to 2027-10-09, and Deal from 2027-10-30. Deal v Cedar gets no date, and the advice is to
   add spare dates. None of the seeds 1 to 300 dates all 12 matches. Yet after postponing the two matches
   of 2027-10-23, `catchup --save` dates them all, with no spell over 2. README.md says that the search
   isn't exhaustive, and NOTES.md that "up to three others may move". Should `make` find this?
2. **A plan can put a match back on a day that it was called off from.** With `--today 2027-09-01`, postpone
   Ash v Birch from 2027-09-18, and rebook it on 2027-10-16. Postpone it again the next day, and
   `catchup --save` books it on 2027-09-18, with no warning. NOTES.md says that only the last lost date is
   remembered. Is that enough?
3. **`postpone` calls off a match that has been played.** On 2027-10-01, to call off the next day's Birch v
   Ash, type the teams the wrong way round. It postpones Ash v Birch of 2027-09-18, names that date, and
   exits with 0. `catchup --save` then books a replay. `switch` refuses a day that has passed. Should
   `postpone` point one out?
4. **A date outside the season draws no warning.** With `derby: Ash v Birch on 2026-09-18`, a year out,
   `make` books it then, and exits with 0. A `closed:` line with the wrong year closes nothing in the season.
   And `show` finds nothing unresolved if 2027-10-09 is taken out of `dates:`, or if all the league's dates
   are a year later than the season file's. Should the report point out such dates?
5. **`catchup` says nothing of a clashing match.** Add `closed: Mill Lane on 2027-09-18`. It prints
   `Planned 0 of 0`, and exits with 0, while Ash v Birch is still down for the closed ground. The ticket
   asked for that, but it reads as "all is well". Should it add a line?
6. **Switching an ordinary match can move a derby, without saying so.** With
   `derby: Birch v Ash on 2027-10-02`, `switch … Ash Birch` moves the derby to 2027-09-18, and exits with 0.
   Only a later `show` mentions its `derby:` line. Should `switch` mention it?
7. **Pasted text can hide a line, or get one refused.**
   - If a comment ends in a lone CR, a vertical tab or U+2028, which some editors show as a new line, the
     next line is part of the comment. A `closed:` line there is ignored, with exit code 0.
   - A direction mark, such as U+200E, in a team's name gets its line refused for "a control character",
     though NOTES.md says that names ignore invisible characters.
   - A `£` in a comment, saved as Windows-1252, gets the file refused with no line number.
8. **`catchup` is slow when hundreds of matches can't fit at one ground.** With 6 divisions of 12 on one
   ground, 38 playing dates, `rest: 1` and a year of daily spare dates, it took 16 seconds for 754 waiting
   matches. With 8 divisions of 20, it took 53 seconds for 3,002. The ticket only set a limit for 300.
