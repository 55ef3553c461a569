# Notes

## Rules that must always hold
1. The clearance I'm shown is the least of all my cases, and the case that's named is the one that gives it.
2. No obstacle is missed, however narrow it is and however far I zoom out. It's checked, and it's marked on the screen.
3. Every survey point is counted exactly once, even at a pylon or on the edge between two screen cells. So measuring from station to station counts exactly the points that the heading gives as passing or too close.
4. A stretch that nobody surveyed is never shown as clear.
5. On a span that hangs as a parabola, no cabin hangs lower than the band, and a clearance is never rounded up.
6. Every pylon where the rope would pull upward, in any case, is flagged, and I can jump to it and to every tight spot.
7. A row that can't be read stops the program with its file and line. It's never skipped.
8. Every clearance, verdict, load, finding and count of a trial is exactly what I'd get by saving it and opening it afresh, whatever steps and undos led there.
9. The raise that `a` makes works in every case, and no smaller multiple of 0.1 m does.
10. No file that already exists is ever changed.
11. A roof that has its own figure passes or fails by that figure alone, whatever `--min-clearance` is. Any other roof needs `--min-clearance`, and so does all of the ground, even under a roof that needs less. A stretch is tight if anything in it has less than it needs, even if that isn't the closest thing.
12. No design opens with a cabin of more than 0 and less than 50 kg, or with a ground point whose elevation differs from that of the point before it by more than 500 m plus the distance between them.
13. A measurement's stretch, verdict, clearance and count are those of exactly the columns that it runs over, at every zoom.

## Other rules
- The heading and `c` go by the least clearance, even if it's enough and another isn't. If several things have too little, "Too close" names the closest of them. The readout, a held pylon's spans and a finding give a figure only if it's a roof's own. If nothing was surveyed, the heading's figure is `--min-clearance`.
- The route is unsurveyed before the first ground point and after the last. Where the ground is surveyed, the list of roofs is taken to be complete.
- A span's parabola is the shallowest that no moving cabin dips below. It may overstate the sag by up to half of what one cabin adds.
- A pylon's load is the least that it gets as the cabins go by.
- Numbers are rounded to the nearest thousandth of their unit as they're read, before any limit is applied. Lengths on the screen are rounded down to a centimetre, except for the two that options set and a roof's own figure. So a roof with exactly the 2.598 m that it needs is clear, though it's shown as having 2.59 m.
- Distances have to be within 100 km of zero, and elevations within 9,000 m, so a no-data value of -9999 is refused. A case that sags by more than 100 km is refused too.
- A roof that's below all of the surveyed ground under it is refused, since its height was probably given in place of its elevation. That holds even if part of it is over unsurveyed ground.
- Pylons and cases need names, and no two cases may share one.
- Around a column's name, a line break or any other invisible character counts as a space. Inside the name, it's a misspelling.
- A quoted cell may run over several lines, but is refused if it then has as many separators as a row, or if that puts cells that are numbers on two lines of a row, or on any line of that file's header. Stray quotes, such as ditto marks, would otherwise hide a row.
- Exactly the clearance that's needed is clear.
- If clearances tie to the millimetre, the first ground point or else the first roof along the route is shown, in its first span. If cases tie there, the first in the file is named.
- A survey point is a ground row that has an elevation, or a roof. In a column or a measurement, a roof is counted where it starts, or at the first station if it starts before that and reaches it.
- In the heading, a ground point is judged where it stands, and a roof by its worst part. So the ground can be tight between two points that pass.
- Roofs and lone ground points in an unsurveyed stretch are still checked. The stretch's clearance is then given as "at most", and it may be tight, but not clear.
- A column's ground runs right up to the start of the next column, so even a gap of 1 mm is marked in one of them.
- A tight spot is an unbroken run of ground, or of one roof, that has too little clearance in some case. A jump goes to its worst place.
- Clearance is checked right up to the stations, so a platform at street level shows as tight. Nothing beyond them is checked or drawn.
- The top of a pole, or of a roof that the cabins strike, is drawn over the band and hides it in that cell.
- `m` marks the stretch that the cursor's column has at the time. At any zoom or window size, a measurement takes in the cursor's column, every column that the marked stretch touches, and all between, each of them whole. So after a zoom in, it keeps all of the marked stretch, even on both sides of the cursor. The mark itself never changes, so zooming back gives the same measurement.
- Jumps between findings go round from the last to the first. Findings that share a position are visited in turn, but if no such jump put the cursor there, those right under it come last. Jumps between pylons stop at the stations.
- A jump that finds nothing says so, and the next jump goes where it would have gone.
- The readout's "Too close" line is left out if it would leave no room for the picture. The verdict is still TIGHT.
- The window has to be at least 40 columns by 18 rows. A case's name is never cut short. If it needs the room, the heading's count of survey points is left out, and then the picture. If even that isn't enough, the screen says that the window is too small.
- The exit code is 1 for a file that's refused or no terminal, 2 for a wrong option, and 130 after Ctrl-C.

### Trials
- The step is kept from one pylon to the next. `s` and `a` do nothing unless a pylon is held, and the help doesn't let go of one.
- A pylon's two spans run from one neighbour to the other, with both ends. So `a` can't cure a tight spot right at a neighbour, and a gap that only starts there doesn't count.
- `a` never makes a raise that would be refused on opening.
- Where roofs overlap, a pylon stands on the highest.
- At a wall, a pylon's height is taken from the lowest ground, and the screen says that it's from the foot of a wall.
- `z` names the pylon that it puts back, which needn't be the one that's held. It keeps the hold and any measurement, and saving doesn't limit how far back it goes.
- What a key says stays until the next key. Ctrl-L keeps it, unless it's the warning from `q`.
- A trial is unsaved unless `w` has written those very pylons in this run. It's still a TRIAL once it's saved, and each `w` writes a new file.
- A saved file's name doesn't depend on which file was opened. Its changed numbers are written to the millimetre, with no trailing zeros.
- A path after `--pylons` is a wrong option.
- The warning from `q` closes the help or the list, and any other key then acts as usual. `q` and `w` work even in a window that's too small.
