# Notes

## Open questions
- **What does "at once" mean?** The spec has dates but no kick-off times, so it's taken as the same day. A ground holds one match a day.
- **Is a bye a round off or a day off?** It's taken as a round that the team sits out. A new season leaves that day free too, but a makeup may use it. While the team has a derby or a makeup on that day, its bye is shown with no date.
- **Which wins when a derby is set for a blocked date, or for a day when its ground is closed?** Neither. The derby gets no date, and is listed as unresolved.
- **Should a new season use a bye's date as a last resort?** It doesn't. So in a crowded season a match can be listed as unresolved with a playing date among its makeup dates, which `rebook` then accepts.
- **May a makeup come before the date that was lost?** Such dates aren't offered, but `rebook` accepts them. Offering them would help when a match is called off weeks ahead.
- **Should a # later in a line begin a comment?** It doesn't, so that a ground can be called Pitch #2. But `team: Ash at Mill Lane # shared` then names a different ground from Mill Lane, and both may be booked on one day.
- **With too few dates, should the byes that have dates be equal too?** They needn't be. Everyone has two byes, counting those in rounds that have no date.

## Rules that must always hold
1. Each pair in a division meets exactly once at each home, or the missing match is listed.
2. No team or ground is booked twice on one day.
3. With an odd number of teams, everyone gets the same number of byes. In a new season, a team has no match in the round of its bye, or on its date.
4. Nobody is sent to a closed ground, or asked to play on a blocked date.
5. A new season has each derby on its day, or lists it as unresolved. It's never put on another day.
6. A makeup date that's offered can really be booked, and no free playing or spare date is left out, from today on and after the one that was lost.
7. Postponing or rebooking one match never changes the date of another.

## Other rules
- Names ignore case, spacing, invisible characters, and the style of a quote or a dash. No two teams in the league may have the same name.
- A division with fewer rounds than there are playing dates may skip dates. With too few dates, its last rounds get none, and their byes are shown with no date.
- Giving a match a date counts for more than shortening a spell. A bye doesn't end a spell.
- The opening draw is kept if it gives more matches a date than the rearranged one does, or as many with a shorter longest spell. Two in a row counts as no worse than one.
- Return matches are kept in the other half of the season where that costs little.
- A match that can't have its round's date moves to another playing date, and keeps its round's number. Up to three others may move to make room.
- A derby may be on a day that isn't a playing date. Of two derbies that clash, the first in the file wins.
- A derby may be postponed and rebooked. It's then listed as unresolved until its `derby:` line is changed or removed.
- For a match with no date, the report shows the first three playing dates on which both teams are free, and what's in the way.
- Where other matches are in the way, the report names them all. A `rebook` that's refused names one.
- `rebook` takes any free day, even one that isn't a playing or a spare date.
- Postponing frees the teams and the ground for other makeups that day. If the ground is unfit, add a `closed:` line too.
- Of two rows in the season file that clash, the earlier keeps the date. The later is listed as unresolved, and nothing new is booked over it until it's postponed or rebooked.
- A match is at its home team's ground as the league file has it now, even if it has been played.
- A season file that names an unknown team, or has a match twice, is refused. A match with no row is listed as missing, and byes that an edit has made unequal are listed too.
