# Cable car clearance profile

A side view of a cable car line, in the terminal. It hangs each span as a parabola in every load case, draws the band that the cabin floors sweep through, and finds where they come closest to roofs and ground, and where the rope would pull a pylon upward. It's an early design check, with no wind, swing or braking.

    stet build
    tmp/main sample
    tmp/main sample --min-clearance 3 --max-gap 60

`sample` is an invented line with some faults to find. Clearance has to be 5 m unless you set `--min-clearance` or give a roof its own figure, and ground points more than 25 m apart leave a gap in the survey unless you set `--max-gap`.

```text
Closest surveyed: -5.49 m, worst case Full and slack · needs 5.00 m
6 tight spots · 3 pylons with uplift · 2 survey gaps
248 survey points: 238 pass, 6 too close, 4 beyond the stations
 3820m┤                                    ┊
      │                                    ┊
 3800m┤                                    ┊                                  ⣀⣀
      │                                    ┊                    ⣀⣀⣀⣀⣤⣤⣤⣴⣶⣶⠶⠿⠿⠛⠛⠛
 3780m┤                                    ┊   ⢀⣀⣀⣀⣠⣤⣤⣤⣤⣶⣶⣶⣶⠿⠿⠿⠿⠛⠛⠛⠉⠉⠉⠁  ▁▁▁▁▁▁▁
      │                       ⢀⣀⣀⣀⣀⣤⣤⣤⣤⣶⣶⣶⣶┃⡿⠿⠿⠿⠟⠛⠛⠛⠋⠉⠉⠉⠁        ▆▆▆▆▆▆▆▆██████▁
 3760m┤   ⣀⣀⣀⣀⣀⣀⣤⣤⣤⣤⣤⣤⣶⣶⣶⣶⠾⠿⠿⠿⠿⠛⠛⠛⠛⠋⠉⠉⠉⠉   ┃             ▅▅▅▅▅▅▅▅▃▄▄▅▅▆▆▆▇▇▇████
      │⠿⠛⠛⠛⠛⠛⠛⠋⠉⠉⠉⠉⠉⠁                      ┃▁▁▂▂▃▃▄▄▅▅▆▆▆▇▇█████████████████████
 3740m┤▁▁▁▁▁▁▁▁   ▂▂▂▂▂▂▂▂ ████▁▁▂▃▃▄▅▅▆▆▇██████████████████████████████████████
      │████████ ▁▁▂▂▃▃▄▄▅▅▆▇▇███████████████████████████████████████████████████
 3720m┤▃▄▄▅▆▆▇██████████████████████████████████████████████████████████████████
      │█████████████████████████████████████████████████████████████████████████
roofs  ▬▬▬▬▬▬▬▬   ▬▬▬▬▬▬▬▬ ▬▬▬▬▬▬          ▲             ▬▬▬▬▬▬▬▬▬▬▬▬▬▬▬▬▬▬▬▬▬▬▬
check  ────────────────────────────────────X────────────────────────────────────
metres         ╵1040     ╵1060     ╵1080     ╵1100     ╵1120     ╵1140     ╵1160
route  ──────────!───────────!X!─????─↑──────────X──↑───────↑───???─────────────
 STRIKES  -5.49 m, worst case Full and slack
over Radio mast at 1,097.40 m, span P5–P6
Cursor: 1,096.00 m to 1,097.99 m · 1 survey point
Elevation of the cabin floor 3,767.14 m, of what's below it 3,772.63 m
? help  q quit  ←→ pan  ↑↓ zoom  n tight  u uplift  g gap  m measure  f list
```

Each column stands for a whole stretch, and shows the worst of it. Under the picture, `roofs` has ▲ for a roof that's narrower than a column. `check` has ─ for clear, ! for tight, X where cabins would strike and ? for unsurveyed. `route` has the same for the whole line, with ↑ for uplift in a column that's otherwise clear. In the picture, every pylon with uplift has ↑ above it.

| Keys | |
|-|-|
| ← → or h l | Move a column. PgUp and PgDn, or H and L, move half a screen, and Home and End go to the stations. |
| ↑ ↓ or + - | Zoom. 0 fits the whole route. |
| n u g p | Go to the next tight spot, uplift, survey gap or pylon. Capitals go backward. |
| c | Go to the closest place of all. |
| m | Start or stop measuring the least clearance from here to the cursor. |
| f | List all of the findings. |
| e | Take hold of the nearest pylon that isn't a station. |
| z | Undo the last step or raise, back as far as the design that was opened. |
| w | Save the trial as a new file. |
| ? q | Help, and quit. If a trial isn't saved, q warns, and a second q quits. |

## A roof with a clearance of its own
A power line needs more room than a house, and a station's canopy needs less. Put a number in the roof's `min_clearance_m` cell in roofs.csv, and it needs that in place of `--min-clearance`, whether it's more or less. The ground needs `--min-clearance`, as does a roof whose cell is empty. Less than zero is always a strike.

The verdicts, the tight spots, the counts and `a` all go by what each thing needs. The readout and the findings give a roof's own figure beside its clearance, and the heading gives the figure for whatever is closest. If the closest thing in a stretch has enough and another doesn't, you get both:

```text
Its spans:  TIGHT  2.59 m, worst case Full and slack
Too close: 19.23 m, worst case Full and slack, needs 30.00 m, over Tumusla 105
```

## Trying a pylon higher or elsewhere
While a pylon is held, the screen has its place and height, the clearance under its two spans, and the loads on it and its neighbours. All the rest follows each change, and the heading says TRIAL, with the counts at opening beside the new ones.

```text
Holding P2 · step 1 m · at 350.00 m (+0.00 m) · rope 3,697.00 m (+4.80 m)
Its rope is 36.78 m above the ground
Its spans:  CLEAR  5.04 m, worst case Full and slack
P1 is pulled UP by 4.8 kN, worst case Bare and taut
P2 is pressed down by at least 56.5 kN, worst case Bare and taut
P3 is pressed down by at least 127.9 kN, worst case Bare and taut
Raised P2 by 4.8 m. Now P1 is pulled UP by 4.8 kN, worst case Bare and taut.
```

| While it's held | |
|-|-|
| ↑ ↓ | Raise or lower its rope by a step. |
| ← → or h l | Move it by a step, keeping its rope's elevation. |
| s | Make the step 1 m, 10 m or 0.1 m. |
| a | Raise it by the least multiple of 0.1 m, up to 50 m, that leaves its spans without a tight spot and it without uplift. That may pull a neighbour upward, and it says so. |
| + - 0 | Zoom. |
| Enter or Esc | Let go, keeping the changes. So does any key that jumps, pages, lists or measures. |

`w` writes pylons-1.csv in the design's folder, or the lowest number that's free. That's the pylon file as it was opened, with the changed numbers put in. To open it in place of pylons.csv:

    tmp/main sample --pylons pylons-1.csv

## Limits
- One tension serves every span. A real rope is tighter uphill, so supply a case for the slackest end and one for the tightest.
- Spans are parabolas, and a real rope hangs lower on a long, slack span: by 0.7 m where a level 1,000 m span sags 79 m, or by 5.3 m if its tension was given at the pylons.
- Cabins have no length. Over ground that climbs 1 in 2, the front of a 3 m cabin is 0.75 m closer than is shown. Allow for that in `drop_m` or `--min-clearance`.
- A cabin of more than 0 and less than 50 kg is refused, as is ground that rises or falls from one point to the next by more than 500 m plus the distance between them. Smaller slips go unnoticed, and so do slips in a case's other numbers.
- A mistyped roof in a survey gap goes unnoticed, since there's no ground to compare it with. If its height is given in place of its elevation, it's counted as passing, though its stretch is never clear.
- A misspelt `min_clearance_m` header is ignored like any other column, so every roof then needs `--min-clearance`, with no warning.

## The design's folder
It has four UTF-8 CSV files, each with a header row. Other columns are ignored, and so is any kind of space around a column's name, even a no-break or zero-width one. A file that's separated by semicolons uses a decimal comma. Distances are horizontal, and all elevations share one datum.

| File | Columns | |
|-|-|-|
| ground.csv | `distance_m`, `elevation_m` | In order of distance. Two rows at one distance are a wall. A row with no elevation marks a gap between its neighbours. A point may be at most 500 m, plus the distance between them, above or below the point before it, even across a gap or beyond the stations. |
| roofs.csv | `name`, `from_m`, `to_m`, `elevation_m`, and optionally `min_clearance_m` | In any order, and they may overlap. A mast or a wire may have no width. `min_clearance_m` is the clearance that this roof needs, from 0 to 100,000, or is empty. |
| pylons.csv | `name`, `distance_m`, `rope_elevation_m` | In order of distance. The first and last are the stations. |
| cases.csv | `name`, `tension_kn`, `rope_kg_per_m`, `cabin_kg`, `spacing_m`, `drop_m` | Tension and the spacing of cabins are along the rope. The drop is from the rope to the cabin floor. A cabin has to weigh at least 50 kg, or 0 for a bare rope. |

## What's proved
These hold at every whole millimetre of the route, with the surveyed ground taken as straight from one point to the next. They take as given the numbers that were read from the files, and the sags and the loads on pylons that were worked out from those. They stop before anything is drawn or put into words. Those steps are only tested.
- The clearance that's found for a stretch is the least over all of its surveyed ground and every roof, however narrow, in every case. The case and the obstacle that come with it really do give it, rounded down to a millimetre.
- A stretch is judged clear exactly when all of it is surveyed and everything in it has the clearance that it needs. If some things have too little, the closest of them is found.
- A roof with its own figure is a tight spot, and is counted as too close, exactly when some case gives it less than that figure, whatever `--min-clearance` is. The ground and the other roofs go by `--min-clearance`. If no roof has a figure, a stretch's least clearance alone decides whether it's tight.
- The heading counts every survey point exactly once, and rightly, as passing, too close or beyond the stations. A ground point is judged where it stands, and a roof by its worst part.
- Each position in view belongs to exactly one column, and each column gets the verdict for its whole stretch. No survey gap can fall between two columns.
- At any zoom and width, a measurement is made of whole columns: the cursor's, those that the marked stretch touches, and all between.
- A column or a measurement counts exactly the ground points in it and the roofs that first come under the line in it, so no point is counted in two columns. The count from station to station is that of the points that the heading gives as passing or too close.
- If a roof reaches into a column at all, the column gets a top that's at least as high. If that roof is narrower than a column, it also gets the mark for a narrow roof.
- The band that's worked out for a stretch takes in every case's cabin floor.
- A pylon is flagged exactly when it isn't a station and some case pulls it upward, however slightly. The case that's named is one that presses on it least.
- The list of findings has every flagged pylon and no other, and its gaps are exactly the unsurveyed ground between the stations. Every place with too little clearance is inside a listed tight spot, on the same roof or on the ground, that's at least as bad. Each spot's clearance is a real one, and too little. How many tight spots, pylons with uplift and gaps the heading gives is only tested.
- A jump puts the cursor on the next finding of its kind, in either direction, and skips none that lies ahead. It says that there are none only if that's so, and then the next jump goes where it would have gone.
- All of that holds for a trial too, after any steps, raises and undos. A move changes one pylon by just the amount asked, and one that's refused changes nothing. When there's nothing left to undo, the pylons are those that were opened.
- `e` holds the nearest pylon that isn't a station, and the earlier in a tie. The clearance and verdict of its spans cover everything from one neighbour to the other.
- After the raise that `a` makes, no case pulls that pylon upward or comes too close to anything surveyed under its spans, and no smaller multiple of 0.1 m would do that. `a` gives up only if every raise up to 50 m either falls short or makes a design that couldn't be opened.

No design opens with a cabin of more than 0 and less than 50 kg, or with a ground point that's further above or below the one before it than 500 m plus the distance between them. That's proved of the numbers as they were read. That designs within those limits do open is only tested.

It's also proved that the program only reads files, or saves one by a library call that refuses a name that's taken. On a disk that has neither hard links nor a rename that refuses to replace, such as some shared folders, that call could replace a file that another program creates at the same instant.

## What's only tested
- The sags and the loads on pylons, which are worked out in floating point. They're compared with a model that places each cabin, on level and sloping spans of unequal length.
- That each unbroken run of too little clearance is one tight spot, and that runs with a clear place between them are two. This is compared with a walk along each millimetre of small designs.
- Reading the files, and refusing bad rows and buried roofs. Generated designs, some of whose roofs have their own figures, are written out and read back, whole, with one number spoiled, and with any kind of space around the columns' names. Ground is tried at and around the limit on its rise and fall. Lists of roofs are tried with stray quotes anywhere.
- The screen. For generated designs, windows and zooms, the drawn band and its colour, the marks for roofs and uplift, the verdicts in the strips, the clearance, case and figure in the heading and the readout, the line on what's too close, and the readout's place, elevations and pylon are read back, and compared with the proved answers. That includes that the band is drawn no lower than the floors, that no roof is marked where there isn't one, and that no case's name is cut short. So is a measurement after a zoom or a resize, against the columns that are highlighted, and one from station to station, against the heading. The keys for findings are tried on such designs too. The other keys and the rest of the wording have examples, and the other colours aren't tested.
- Which case is named in a tie, and which of two things that are equally close.
- That a trial is the same as its saved file opened afresh, down to ties and the number of tight spots. Generated keys are tried on the sample, which is then saved and compared, screen and all. Generated designs are compared without a file. That the file will be read back as the trial's pylons is also checked on every save.
- That a saved file keeps all but the changed numbers, and takes the lowest free name. Saving is tried with crashes, a full or failing disk, and several savers at once.
- The keys for trials, the warning from `q`, a held pylon's height and roof, and which neighbours `a` names.
- Size: a 100 km line with a million ground points, 400 spans and 8 cases opens in 3 to 5 seconds, and answers a key in under half of one. A step or `a` takes under a second on it, even if all of it is tight, since only what's under the pylon's two spans is judged again.

The ranges of numbers, the order of the pylons and that the cursor is between the stations are checked at run time, wherever the compiler hasn't proved them.

NOTES.md has the other rules and assumptions.
