# Notes

## Open questions
- **What does "at once" mean?** The spec has dates but no kick-off times, so it's taken as the same day. A ground holds one match a day.
- **Is a bye a round off or a day off?** It's taken as a round that the team sits out. A new season leaves that day free too, but a makeup may use it.
- **Which wins when a derby is set for a blocked date, or for a day when its ground is closed?** Neither. The derby gets no date, and is listed as unresolved.

## Rules that must always hold
1. Each pair in a division meets exactly once at each home, or the missing match is listed.
2. No team or ground is booked twice on one day.
3. With an odd number of teams, everyone gets the same number of byes.
4. Nobody is sent to a closed ground, or asked to play on a blocked date.
5. A new season has each derby on its day, or lists it as unresolved. It's never put on another day.
6. A makeup date that's offered can really be booked, and no free one is left out.
7. Postponing or rebooking one match never changes the date of another.
