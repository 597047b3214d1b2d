# Notes

## Open questions
None.

## Rules that must always hold
1. Each pair in a division meets exactly once at each home, or the missing match is listed.
2. No team or ground is booked twice on one day.
3. With an odd number of teams, everyone gets the same number of byes. In a new season, a team has no match in the round of its bye, or on its date.
4. Nobody is sent to a closed ground, or asked to play on a blocked date. No team is booked on a date when it's unavailable.
5. A new season has each derby on its day, or lists it as unresolved. It's never put on another day.
6. A makeup date that's offered can really be booked, and leaves both teams their rest. No such playing or spare date from today on is left out, other than the one that was lost.
7. Postponing or rebooking one match never changes the date of another.
8. Adding a comment to a line of the league file changes nothing that's printed or saved.
9. Empty rows and the case of a status never change the season that's read.
10. `rebook` would accept every date in a plan, one after another, and each leaves both teams their rest.
11. `washout` and `catchup` change only the matches that they list, all together or not at all, and no round or bye.
12. With up to eight matches waiting, a plan is the best one. With more, it never leaves out a match that would fit as it stands, or by moving one other match of the plan.
13. After a switch, every team has the same opponents on the same days and in the same rounds as before.
14. A switch changes a match and its return together or not at all, and no other match or bye.
15. Spellings with the same letters and digits are one ground, which is never booked twice on one day.
16. A plan never uses a date that a waiting match lost: not at that match's ground, and not at any ground if no match is still down for it before the plan.
17. A plan never gets in the way of a derby's held day.
18. Rules 16 and 17 only narrow the dates that a plan may use, and rule 12 is about the dates that are left.
19. With no closure, absence, derby or shared ground, a division's rounds are evenly spread over the unblocked playing dates, whatever the seed.
20. `make` never passes over a season that it has found for one that's worse by the order in README.md.

## Other rules
- "At once" means on the same day, so a ground holds one match a day.
- A bye is a round off, and a makeup may use its date. While the team has a derby or a makeup on that day, its bye is shown with no date.
- A new season doesn't use a bye's date, even as a last resort. So a match can be listed as unresolved with a playing date among its makeup dates.
- A derby on a blocked date, at a closed ground or with a team that's unavailable is listed as unresolved, and never moved.
- With too few dates, the byes that have dates needn't be equal. Everyone has two, counting those in rounds that have no date.
- No two teams in the league may have the same name, and nor may two divisions.
- In a name, any numeral counts as a digit, even `Ⅳ` or `½`. An apostrophe is never a letter, even one that Unicode calls so, such as `ʼ` or `ʻ`.
- For the 60-day limit, a `weekly` period ends on the last day that it includes, and a blocked date still counts as part of the season. The first line that breaks the limit is reported, and only if the file has no other mistake.
- With dates to spare, the rounds keep their even spread if they can. A derby or a match that has to move is then played apart from its round, which is usually the nearest. Whole rounds only move if that gives a better season by README.md's order.
- With too few dates, a division's last rounds get none, and their byes are shown with no date.
- A bye doesn't end a spell.
- `make` finishes up to three seasons: one rearranged with its rounds evenly spread, one whose rounds may move if there are dates to spare, and the opening draw. It stops at the first in which nobody has three in a row, and every match but an unplayable derby has a date. Of equals, it keeps the first. What a search tries on the way is only scored, and isn't a season that was found.
- A season's rounds are the evenly spread ones if every round of every division has its date in the even spread, however many matches are played apart from their rounds. So the opening draw's always are.
- Return matches are kept in the other half of the season where that costs little.
- A match that can't have its round's date moves to another playing date, and keeps its round's number. Up to three others may move to make room.
- A derby may be on a day that isn't a playing date. Of two derbies that clash, the first in the file wins.
- A derby may be postponed and rebooked. It's then listed as unresolved until its `derby:` line is changed or removed.
- For a match with no date, the report shows the first three playing dates on which neither team has a match, and what's in the way. As with a closed ground, that can be `Both teams are free on DATE, but Birch is unavailable.`
- Where other matches are in the way, the report names them all. A `rebook` that's refused names one.
- With no date to offer, the line is always `No makeup date is free. Try adding "spare:" dates.`, even if the date that was lost is free.
- `rebook` takes any free day from today on, even the one that was lost, or one that isn't a playing or a spare date.
- Postponing frees the teams and the ground that day, for `rebook` and the lists of makeup dates. If the ground is unfit, add a `closed:` line too.
- For a plan, a date that a waiting derby lost is lost like any other. A clashing match is still down for its date, and a bye isn't a match.
- A match only remembers the last date that it lost. If its makeup is called off too, it queues by the makeup's date.
- Waiting derbies don't count towards the eight matches for which a plan is the best one.
- With no `--from`, `catchup` is refused in the last week of the year 9999, where the calendar ends.
- Each waiting derby's hold on its day is judged alone, before the plan. So two that clash with each other both hold their days, and one holds a day that another match lost, or that's before `--from`.
- A switch is refused if `rebook` would find either match's new date taken or ruled out, in the same words. So a clash that the other ground doesn't cure, such as a blocked date or an unavailable team, stops it too. It never postpones the return to make way, since calling a match off is the secretary's decision.
- Of several reasons to refuse a switch, the first of these is given: no date to keep, a day that has passed, what's in the way on the named match's day, and what's in the way on the return's.
- A switch frees the ground that a match leaves. A match that only clashed with it there keeps its row, and is no longer listed as clashing.
- In a switch, a match that has no round's number, or no row, passes that on: the other is left with no number.
- Rest is counted from matches that have been played, too. A postponed match and a bye need none, and nor does a ground.
- Of two rows in the season file that clash, the earlier keeps the date. The later is listed as unresolved, and nothing new is booked over it until it's postponed or rebooked.
- A match is at its home team's ground as the league file has it now, even if it has been played.
- A season file that names an unknown team, or has a match twice, is refused. A match with no row is listed as missing, and byes that an edit has made unequal are listed too.
- An empty row is skipped even above the header. Line numbers in messages still count it.
- Any other row that lacks a team that it needs is refused with `a team's name is missing`, whatever else is wrong with it. But if its status is unknown too, the status is what's reported.
