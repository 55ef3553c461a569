# Notes

## Open questions
The spec doesn't settle these. Each has the answer that the program uses today.

- **Which tension does a case give?** The tension along the rope, taken as the same in every span. A real rope is tighter uphill, so supply a case for the slackest end and one for the tightest.
- **How much clearance is enough?** 5 m over both roofs and ground, unless `--min-clearance` says otherwise. That number comes from no standard.
- **When is a stretch unsurveyed?** Before the first ground point, after the last, across a row with no elevation, and between points more than 25 m apart (`--max-gap`). Where the ground is surveyed, the list of roofs is taken to be complete.
- **Is a roof's height measured from the ground?** No. It's an elevation, from the same datum as the ground and the rope.
- **Should a roof with no surveyed ground under it be refused if it looks buried?** It's kept, since there's nothing to compare it with. Its stretch is never clear, but a height given in place of its elevation goes unnoticed, and the heading counts it as passing. The alternative is to refuse one that's below all of the survey, which would also refuse a real house in an unsurveyed ravine.
- **How long is a cabin?** It has no length, so its floor is one point below its grip. Over ground that climbs 1 in 2, the front of a 3 m cabin is 0.75 m closer than is shown. Allow for that in `drop_m` or `--min-clearance`. The alternative is a length in cases.csv.
- **Should uplift always show in the `route` strip?** It gives way to a tight spot or a gap in the same column. The alternative is a strip of its own, which takes a row from the picture.
- **Does an upward pull count at the two ends?** No. They're stations, which anchor the rope.

## Rules that must always hold
1. The clearance I'm shown is the least of all my cases, and the case that's named is the one that gives it.
2. No obstacle is missed, however narrow it is and however far I zoom out. It's checked, and it's marked on the screen.
3. Every survey point is counted exactly once, even at a pylon or on the edge between two screen cells.
4. A stretch that nobody surveyed is never shown as clear.
5. A real cabin never hangs lower than the band, and a clearance is never rounded up.
6. Every pylon where the rope would pull upward, in any case, is flagged, and I can jump to it and to every tight spot.
7. A row that can't be read stops the program with its file and line. It's never skipped.

## Other rules
- A span's parabola is the shallowest that no moving cabin dips below. It may overstate the sag by up to half of what one cabin adds.
- A pylon's load is the least that it gets as the cabins go by. To check a rope with no cabins on it, supply a case whose `cabin_kg` is 0.
- Numbers are rounded to the nearest thousandth of their unit as they're read. Lengths on the screen are rounded down to a centimetre, except for the two that options set.
- Distances have to be within 100 km of zero, and elevations within 9,000 m, so a no-data value of -9999 is refused. A case that sags by more than 100 km is refused too.
- A roof that's below all of the surveyed ground under it is refused, since its height was probably given in place of its elevation. That holds even if part of it is over unsurveyed ground.
- All four files have to exist, though ground.csv and roofs.csv may have only a header. Pylons and cases need names, and no two cases may share one.
- A quoted cell may run over several lines, but is refused if it then has as many separators as a row, or if that puts cells that are numbers on two lines of a row, or on any line of that file's header. Stray quotes, such as ditto marks, would otherwise hide a row.
- Exactly the required clearance is clear. Less than zero is a strike.
- If clearances tie to the millimetre, the first ground point or else the first roof along the route is shown, in its first span. If cases tie there, the first in the file is named.
- A survey point is a ground row that has an elevation, or a roof. In a column or a measurement, a roof is counted where it starts.
- In the heading, a ground point is judged where it stands, and a roof by its worst part. So the ground can be tight between two points that pass.
- Roofs and lone ground points in an unsurveyed stretch are still checked. The stretch's clearance is then given as "at most", and it may be tight, but not clear.
- A column's ground runs right up to the start of the next column, so even a gap of 1 mm is marked in one of them.
- A tight spot is an unbroken run of ground, or of one roof, that has too little clearance in some case. A jump goes to its worst place.
- Clearance is checked right up to the stations, so a platform at street level shows as tight. Nothing beyond them is checked or drawn.
- A pylon with uplift always has ↑ above it in the picture, even if there's no room for its name.
- The top of a pole, or of a roof that the cabins strike, is drawn over the band and hides it in that cell.
- A measurement takes in whole columns at both ends.
- Jumps between findings go round from the last to the first. Findings that share a position are visited in turn, but if no such jump put the cursor there, those right under it come last. Jumps between pylons stop at the stations.
- The window has to be at least 40 columns by 18 rows. A case's name is never cut short. If it needs the room, the heading's count of survey points is left out, and then the picture. If even that isn't enough, the screen says that the window is too small.
- The exit code is 1 for a file that's refused or no terminal, 2 for a wrong option, and 130 after Ctrl-C.
