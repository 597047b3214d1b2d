# Reviews

## 2027-01-07, of 9536c59

One bug, a small one. None was found in `switch`.

### What was tried
- 1,500 drawn leagues with awkward names, each with 30 drawn commands and edits to either file,
  against a separate model of the rules. It compared exit codes, saved rows, makeup dates, the
  unresolved list, a switch's lines, and plans with the best one. About 14,000 of the commands were
  switches. Nothing differed.
- 500 leagues whose derbies, closures and absences were built around a known full season. `make` dated
  every match in all of them, with a longest spell of 2 in 497 and of 3 in the rest.
- Season files that were cut short, doubled, empty, piped or reached through a link, and ones with a
  byte-order mark or other line endings. Fifty `postpone` commands at once, a save that fails, a full
  disk for the output, odd time zones, and the years 0000 and 9999.
- Up to 360 teams, daily dates, and too few dates or grounds. The slowest `make` took 29 seconds, for 8
  divisions of 20 with daily dates and one ground each. Its `catchup` took 0.1.

### Bugs
**1. A ground is booked twice if one spelling of it leaves out a space.** Run `make` on this league:

    dates: 2027-09-04, 2027-09-11
    division: One
    team: Ash at Hill Top
    team: Birch at The Rec
    division: Two
    team: Cedar at Hilltop
    team: Deal at Seaside

- Right answer: Ash and Cedar share a ground, so they're at home on different days. NOTES.md says that
  "names ignore case, spacing, …", and README.md warned only of spellings that "differ by a letter or a
  mark". These differ in nothing but case and spacing.
- What it did: it put both Ash v Birch and Cedar v Deal on 2027-09-11, named no shared ground, listed
  nothing as unresolved, and exited with 0. With `closed: Hill Top on 2027-09-11` added, it still has
  Cedar v Deal there that day.
- `Pitch #2` and `Pitch#2` are booked twice too, and so are `Rec - North` and `Rec-North`. Extra spaces
  between words are ignored, as they should be. If that's all that "spacing" was meant to cover, it's
  the rule in NOTES.md that's wrong.

### For the owner to decide
These break no written rule, but could hurt. Each was seen. Cases 1 to 5 use the league and season of
the ticket's first case: Ash, Birch and Cedar, weekly from 2027-09-04 to 2027-10-09, with 2027-10-16
spare, but without its `closed:` line.

1. **A plan can book a day that has just been washed out.** Run `washout` for 2027-09-18 and for
   2027-09-25, and then `catchup --today 2027-09-18 --save`. It books Ash v Birch on 2027-09-25, with no
   warning. Only NOTES.md says to add a `blocked:` line. Should a plan avoid such a day?
2. **A plan can take a waiting derby's day.** Postpone Ash v Birch and Cedar v Ash, add
   `derby: Ash v Birch on 2027-10-16`, and run `catchup --today 2027-09-26 --save`. It gives that day to
   Cedar v Ash, and says of the derby "rebook it yourself", which `rebook` then refuses. Should a waiting
   derby hold its day?
3. **Rows that are lost from the season file pass for matches that never had a date.** Keep just its
   first seven lines. `show` does list three matches, but `catchup --today 2027-09-01 --save` gives each
   a date other than the one that the clubs have, and exits with 0. `show` then finds nothing
   unresolved, though three rounds' numbers and byes are gone. Should a missing row be called that?
4. **A pitch that's closed for weeks can stop a switch.** With
   `closed: Mill Lane on 2027-09-18 to 2027-10-31`, `switch … Ash Birch` is refused for the return's date.
   This is the open question in NOTES.md. Postponing the return first does work.
5. **Giving the same `switch` twice undoes it,** and exits with 0 both times. The second run prints the
   original dates as "is now on". Is that warning enough?
6. **A change of ground rewrites matches that have been played.** In the league of bug 1, make a season
   with Cedar at Fen Road, and then move Cedar to Hill Top. `show --today 2027-10-01` lists Cedar v Deal,
   of 2027-09-11, as clashing, leaves it out of the list by date, and offers a makeup date for it. Should
   a day that has passed be checked at all?
7. **Other near spellings of a ground are booked twice, with exit code 0,** as in bug 1: `St Mary's` and
   `St. Mary's`, or `Mill Lane` and `Mill Lane #2nd team`. README.md warns of both. Should the report
   point out grounds whose names are nearly the same?
8. **A closure "for good" is costly.** Three `closed:` lines that run to 9999-12-31 made a `switch` among
   three teams take 1.4 GB of memory, and 1.4 seconds. Is an open-ended period wanted?
