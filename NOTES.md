# Notes

## Open questions
The spec doesn't settle these. Each has the answer that the program uses today.

- **Which tension does a case give?** The tension along the rope, taken as the same in every span. A real rope is tighter uphill, so supply a case for the slackest end and one for the tightest.
- **How much clearance is enough?** 5 m over both roofs and ground, unless `--min-clearance` says otherwise. That number comes from no standard.
- **When is a stretch unsurveyed?** Before the first ground point, after the last, across a row with no elevation, and between points more than 25 m apart (`--max-gap`). Where the ground is surveyed, the list of roofs is taken to be complete.
- **Is a roof's height measured from the ground?** No. It's an elevation, from the same datum as the ground and the rope.
- **Does an upward pull count at the two ends?** No. They're stations, which anchor the rope.

## Rules that must always hold
1. The clearance I'm shown is the least of all my cases, and the case that's named is the one that gives it.
2. No obstacle is missed, however narrow it is and however far I zoom out. It's checked, and it's marked on the screen.
3. Every survey point is counted exactly once, even at a pylon or on the edge between two screen cells.
4. A stretch that nobody surveyed is never shown as clear.
5. A real cabin never hangs lower than the band, and rounding never adds clearance.
6. Every pylon where the rope would pull upward, in any case, is flagged, and I can jump to it and to every tight spot.
7. A row that can't be read stops the program with its file and line. It's never skipped.
