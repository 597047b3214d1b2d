# Notes

## Open questions
None.

## Rules that must always hold
1. Each pair in a division meets exactly once at each home, or the missing match is listed.
2. No team or ground is booked twice on one day. Spellings with the same letters and digits are one ground.
3. With an odd number of teams, everyone gets the same number of byes. In a new season, a team has no match in the round of its bye, or on its date.
4. No match is booked at a closed ground, on a blocked date, or when one of its teams is unavailable.
5. A new season has each derby on its day, or lists it as unresolved. It's never put on another day.
6. With no closure, absence, derby or shared ground, a division's rounds are evenly spread over the unblocked playing dates, whatever the seed.
7. `make` never passes over a season that it has finished for one that's worse by the order in README.md.
8. A makeup date that's offered can really be booked, and leaves both teams their rest. No such playing or spare date from today on is left out, other than the one that was lost.
9. `postpone` and `rebook` change only the match that's named, and `washout` and `catchup` only those that they list, all together or not at all. None of them changes a round or a bye.
10. A switch changes a match and its return together or not at all, and no other match or bye. Afterwards every team has the same opponents on the same days and in the same rounds.
11. `rebook` would accept every date in a plan, one after another, and each leaves both teams their rest.
12. A plan never gets in the way of a derby's held day. Nor does it use a date that a waiting match lost: not at that match's ground, and not at any ground if no match is still down for it before the plan. On the dates that are left, it's the best plan if up to eight matches are waiting. With more, it never leaves out a match that would fit as it stands, or by moving one other match of the plan.
13. A comment in the league file changes nothing that's printed or saved. Nor does an empty row, or the case of a status, in the season file.

## Other rules

### The league file
- No two teams in the league may have the same name, and nor may two divisions.
- In a name, any numeral counts as a digit, even `Ⅳ` or `½`. An apostrophe is never a letter, even one that Unicode calls so, such as `ʼ` or `ʻ`.
- For the 60-day limit, a `weekly` period ends on the last day that it includes, and a blocked date still counts as part of the season. The first line that breaks the limit is reported, and only if the file has no other mistake.

### The season file
- Of two rows that clash, the earlier keeps the date. The later is listed as unresolved, and nothing new is booked over it until it's postponed or rebooked.
- A match is at its home team's ground as the league file has it now, even if it has been played.
- A file that names an unknown team, or has a match twice, is refused. A match with no row is listed as missing.
- An empty row is skipped even above the header, and line numbers in messages count it. Any other row that lacks a team that it needs is refused with `a team's name is missing`, whatever else is wrong with it, unless its status is unknown too. Then the status is what's reported.

### A new season
- `make` finishes up to three seasons: one rearranged with its rounds evenly spread, one whose rounds may move if there are dates to spare, and the opening draw. It stops at the first in which nobody has three in a row, and every match but an unplayable derby has a date. Of equals, it keeps the first. What a search tries on the way is only scored, and isn't a finished season.
- A season's rounds are the evenly spread ones if every round of every division has its date in the even spread, however many matches are played apart from their rounds. The opening draw's always are, so it wins a tie with a season whose rounds moved.
- Return matches are kept in the other half of the season where that costs little.
- A match that can't have its round's date moves to another playing date, and keeps its round's number. Up to three others may move to make room. It doesn't take a bye's date even as a last resort, so it can be listed as unresolved with a playing date among its makeup dates.
- While the rounds keep their even spread, a derby that's played apart from its round usually belongs to the nearest one.
- With too few dates, a division's last rounds get none, and their byes are shown with no date. Everyone still has two byes, but those that have dates needn't be equal.

### The report
- A bye doesn't end a spell.
- A makeup may use a bye's date. While the team has a derby or a makeup on that day, its bye is shown with no date.
- For a match with no date, the report shows the first three playing dates on which neither team has a match, and what's in the way.
- Where other matches are in the way, the report names them all. A `rebook` or a `switch` that's refused names one.

### Postponing and rebooking
- Postponing frees the teams and the ground that day, for `rebook` and the lists of makeup dates. If the ground is unfit, add a `closed:` line too.
- A match only remembers the last date that it lost. If its makeup is called off too, it queues by the makeup's date.
- Rest is counted from matches that have been played, too. A postponed match and a bye need none, and nor does a ground.
- A derby may be postponed and rebooked. It's then listed as unresolved until its `derby:` line is changed or removed.

### Plans
- A date that a waiting derby lost is lost like any other. A clashing match is still down for its date, and a bye isn't a match.
- Each waiting derby's hold on its day is judged alone, before the plan. So two that clash with each other both hold their days, and one holds a day that another match lost, or that's before `--from`.
- With no `--from`, `catchup` is refused in the last week of the year 9999, where the calendar ends.

### Switches
- Of several reasons to refuse a switch, the first of these is given: no date to keep, a day that has passed, what's in the way on the named match's day, and what's in the way on the return's. What's in the way is worded as `rebook` would word it.
- A switch frees the ground that a match leaves. A match that only clashed with it there keeps its row, and is no longer listed as clashing.
- A match that has no round's number, or no row, passes that on: the other is left with no number.
