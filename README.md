# Cable car clearance profile

This program shows the designers of a cable car where its cabins would come too close to roofs or the ground, and where its rope would pull a pylon upward. It hangs each span as a parabola in every load case, and draws the line from the side in a terminal. You can then try a pylon higher or elsewhere, and save the result. It's an early design check, with no wind, swing or braking.

Build it, and give it the folder that holds a design:

    stet build
    tmp/main sample

| Option | What it does |
|-|-|
| `--min-clearance 3` | Sets the clearance that cabins need, in metres. The default is 5, which comes from no standard. |
| `--max-gap 60` | Sets how far apart ground points may be, in metres, before the ground between them counts as unsurveyed. The default is 25. |
| `--pylons pylons-1.csv` | Opens another file of the folder, such as a saved trial, in place of pylons.csv. |

## The design's four files
A design is a folder of four UTF-8 CSV files, each with a header row. All four have to exist, though ground.csv and roofs.csv may have only a header. Distances are horizontal, and all elevations, including a roof's, share one datum.

| File | Columns | |
|-|-|-|
| ground.csv | `distance_m`, `elevation_m` | The rows go in order of distance. Two rows at one distance are a wall. A row with no elevation marks a gap between its neighbours. A point may be at most 500 m, plus the distance between them, above or below the point before it, even across a gap or beyond the stations. |
| roofs.csv | `name`, `from_m`, `to_m`, `elevation_m`, and optionally `min_clearance_m` | Roofs go in any order, and may overlap. A mast or a wire may have no width. `min_clearance_m` is the clearance that this roof needs, from 0 to 100,000, or is empty. |
| pylons.csv | `name`, `distance_m`, `rope_elevation_m` | The rows go in order of distance. The first and last are the stations, which anchor the rope, so an upward pull there doesn't count. |
| cases.csv | `name`, `tension_kn`, `rope_kg_per_m`, `cabin_kg`, `spacing_m`, `drop_m` | Tension and the spacing of cabins are along the rope. The drop is from the rope to the cabin floor. A cabin has to weigh at least 50 kg, or 0 for a bare rope. |

Other columns are ignored, and so is any kind of space around a column's name, even a no-break or zero-width one. A file that's separated by semicolons uses a decimal comma.

## From a tight spot to a saved cure
`sample` is an invented line with some faults to find. These screens are from a window of 80 columns by 24 rows.

**Open a copy of the sample,** since saving will add a file to its folder.

    cp -r sample tmp/demo
    tmp/main tmp/demo

```text
Closest surveyed: -5.49 m, worst case Full and slack · needs 5.00 m
6 tight spots · 3 pylons with uplift · 2 survey gaps
248 survey points: 238 pass, 6 too close, 4 beyond the stations
      │                                    ┊
 3880m┤                                    ┊
      │                                    ┊
 3840m┤                                    ┊                                  ⣀⣀
      │                                    ┊                  ↑P6 ⢀⣀⣀⣠⣤⣤⣴⠶⠶⠿⠟⠛⠛⠋
 3800m┤                                    ┊          ⢀⣀⣀⣠⣤⡤⠶⠶⠛⠛⠛⠛⠉⠉⠉⠁   ▃▃▃▃▃▃▃
      │                  P5              ⢀⣀╻⣀⣤⣤⣤⡶⠶⠶⠞⠛⠛⠋⠉⠉▂▂▂  ▁▁▂▆▆▆▆▄▇▇▇▆▇█████
 3760m┤                  ⢀⣀⣀⣀⣀⣤⣤⣤⣤⡴⠶⠶⠶⠟⠛⠛⠛⠉⠉⠉⠁ ▁▄▄▄▄▄▄▅▅▆▆▇▇▇███████████████████
      │      ⣀⣀⣀⣠⣤⣤⡤⠶⠶⠖⠛⠛⠉⠉⠉⠉⠁▂▂ ▃▃▃▆▆▆▃▄▅▅▆▇▇██████████████████████████████████
 3720m┤⠶⠶⠿⠛⠛⠛⠋⠉⠉⠁  ▃▃▃▃▃▁▁▂▂▃▄▅▆▆▇██████████████████████████████████████████████
      │▁▅▅ ▄▄▇▇▇▄▅▅▆▇▇██████████████████████████████████████████████████████████
 3680m┤▆▇███████████████████████████████████████████████████████████████████████
roofs  ▬▬▬ ▬▬▬▬▬▬▬▬▬▬▬▬▬    ▬▬▬▬ ▬▬▬▬▬▬    ▲    ▬▬▬▬▬▬▬▬▬▬▬▬     ▬▬▬▬ ▬▬▬▬▬▬▬▬▬▬
check  ────────────────────────────────────X────────────────────────────────────
metres        ╵950      ╵1000     ╵1050     ╵1100     ╵1150     ╵1200     ╵1250
route  ──────────!───────────!X!─????─↑──────────X──↑───────↑───???─────────────
 STRIKES  -5.49 m, worst case Full and slack
over Radio mast at 1,097.40 m, span P5–P6
Cursor: 1,095.00 m to 1,099.99 m · 1 survey point
Elevation of the cabin floor 3,767.14 m, of what's below it 3,772.63 m
? help  q quit  ←→ pan  ↑↓ zoom  n tight  u uplift  g gap  m measure  f list
```

The heading, at the top, sums up the whole line. The dotted band in the picture is where the cabin floors pass, in all of the cases. The cursor starts at the closest place of all, where cabins would strike a mast, and the readout at the bottom describes the cursor's column.

Each column stands for a whole stretch, and shows the worst of it. Under the picture, `roofs` has ▲ for a roof that's narrower than a column. `check` has ─ for clear, ! for tight, X where cabins would strike and ? for unsurveyed. `route` has the same for the whole line, with ↑ for uplift in a column that's otherwise clear. In the picture, every pylon with uplift has ↑ above it, even if there's no room for its name.

**Press `n` to find the next tight spot.** The mast is the last one, so it goes round to the first, which is over a school.

```text
 TIGHT  2.59 m, worst case Full and slack
over Colegio Ayacucho at 264.00 m, span P1–P2
Cursor: 260.00 m to 264.99 m · 2 survey points
1 of 6: 2.59 m, worst case Full and slack, over Colegio Ayacucho
```

**Press `e` to hold the nearest pylon, and `a` to raise it just enough.** The screen has the pylon's place and height, the clearance under its two spans, and the loads on it and its neighbours.

```text
Holding P2 · step 1 m · at 350.00 m (+0.00 m) · rope 3,697.00 m (+4.80 m)
Its rope is 36.78 m above the ground
Its spans:  CLEAR  5.04 m, worst case Full and slack
P1 is pulled UP by 4.8 kN, worst case Bare and taut
P2 is pressed down by at least 56.5 kN, worst case Bare and taut
P3 is pressed down by at least 127.9 kN, worst case Bare and taut
Raised P2 by 4.8 m. Now P1 is pulled UP by 4.8 kN, worst case Bare and taut.
```

**That clears the school but pulls P1 upward, so try P1 instead.** Press `z` to undo the raise and a capital `P` to go back a pylon, and then `e` and `a` again. This raises P1 by 5.0 m, with no new uplift. All of the screen follows each change, and the heading says TRIAL, with the counts at opening beside the new ones.

```text
 TRIAL  5 tight spots (6 at opening) · 3 pylons with uplift (3) · 2 survey gaps
```

**Press `w` to save, and `q` to quit.** That writes pylons-1.csv in the design's folder, or takes the lowest number that's free. It's the pylon file as it was opened, with the changed numbers put in. To carry on from it later, run:

    tmp/main tmp/demo --pylons pylons-1.csv

## Keys
| Key | What it does |
|-|-|
| ← → or h l | Move a column. PgUp and PgDn, or H and L, move half a screen, and Home and End go to the stations. |
| ↑ ↓ or + - | Zoom. 0 fits the whole route. |
| n u g p | Go to the next tight spot, uplift, survey gap or pylon. Capitals go backward. |
| c | Go to the closest place of all. |
| m | Start or stop measuring the least clearance from here to the cursor. |
| f | List all of the findings. |
| e | Take hold of the nearest pylon that isn't a station. |
| z | Undo the last step or raise, back as far as the design that was opened. |
| w | Save the trial as a new file. |
| ? q | Show the help, or quit. If a trial isn't saved, q warns, and a second q quits. |
| Ctrl-C | Quit at once. It drops an unsaved trial with no warning. |

| While a pylon is held | What it does |
|-|-|
| ↑ ↓ | Raise or lower its rope by a step. |
| ← → or h l | Move it by a step, keeping its rope's elevation. |
| s | Make the step 1 m, 10 m or 0.1 m. |
| a | Raise it by the least multiple of 0.1 m, up to 50 m, that leaves its spans without a tight spot and it without uplift. That may pull a neighbour upward, and it says so. |
| + - 0 | Zoom. |
| Enter or Esc | Let go, keeping the changes. So does any key that jumps, pages, lists or measures. |

## A roof with a clearance of its own
A power line needs more room than a house, and a station's canopy needs less. Put a number in the roof's `min_clearance_m` cell in roofs.csv, and it needs that in place of `--min-clearance`, whether it's more or less. The ground needs `--min-clearance`, as does a roof whose cell is empty. Less than zero is always a strike, even over a roof that needs 0.

The verdicts, the tight spots, the counts and `a` all go by what each thing needs. The readout and the findings give a roof's own figure beside its clearance, and the heading gives the figure for whatever is closest.

If the closest thing in a stretch has enough and another doesn't, you get both. To see that, add the column to your copy of the sample, with 30 m for the house Tumusla 105, and ask for only 2 m elsewhere:

    sed -e '1s/$/,min_clearance_m/' -e '2,$s/$/,/' -e '/^Tumusla 105,/s/$/30/' sample/roofs.csv > tmp/demo/roofs.csv
    tmp/main tmp/demo --min-clearance 2

Press `n` and then `e`. The school is the closest, at 2.59 m, but it's the house that makes the spans tight.

```text
Its spans:  TIGHT  2.59 m, worst case Full and slack
Too close: 19.23 m, worst case Full and slack, needs 30.00 m, over Tumusla 105
```

## Limits
- One tension serves every span. A real rope is tighter uphill, so supply a case for the slackest end and one for the tightest.
- Spans are parabolas, and a real rope hangs lower on a long, slack span: by 0.7 m where a level 1,000 m span sags 79 m, or by 5.3 m if its tension was given at the pylons.
- Cabins have no length. Over ground that climbs 1 in 2, the front of a 3 m cabin is 0.75 m closer than is shown. Allow for that in `drop_m` or `--min-clearance`.
- A cabin of more than 0 and less than 50 kg is refused, as is ground that rises or falls from one point to the next by more than 500 m plus the distance between them. Smaller slips go unnoticed, and so do slips in a case's other numbers.
- A mistyped roof in a survey gap goes unnoticed, since there's no ground to compare it with. If its height is given in place of its elevation, it's counted as passing, though its stretch is never clear.
- A misspelt `min_clearance_m` header is ignored like any other column, so every roof then needs `--min-clearance`, with no warning.
- Ctrl-C drops an unsaved trial with no warning. Only `q` warns you.
- A design's file can't be a link that leads out of its folder, so two designs can't share one ground.csv that way. The program stops with "access is denied".

## What's proved
These answers are proved for every design, at every whole millimetre of the route, with the surveyed ground taken as straight from one point to the next. The proofs take as given the numbers that were read from the files, and the sags and pylon loads that were worked out from them. They stop before anything is drawn or put into words.

- **Clearance.** A stretch's clearance is the least over its surveyed ground and every roof, however narrow, in every case. The case and the obstacle that come with it really give it, rounded down to a millimetre. The band takes in every case's cabin floor.
- **Verdicts.** A stretch is clear exactly when all of it is surveyed and everything in it has the clearance that it needs. A roof with its own figure passes or fails by that alone.
- **Zooming.** No place or survey gap falls between two columns, and a roof is noted in every column that it reaches. A measurement is made of whole columns.
- **Survey points.** The heading counts each point once, and rightly, as passing, too close or beyond the stations. No point is counted in two columns, and the count from station to station is that of the points that pass or are too close.
- **Findings.** Every place with too little clearance is inside a listed tight spot, and every tight spot is real. The listed gaps are exactly the unsurveyed ground between the stations. A pylon is listed exactly when some case pulls it upward and it isn't a station, and the case that's named presses on it least. A jump skips no finding of its kind.
- **Trials.** All of that still holds after any steps, raises and undos. `e` holds the nearest pylon that isn't a station, or the earlier in a tie. A move changes only that pylon, a refused one changes nothing, and undoing them all gives back the pylons that were opened.
- **The raise.** After `a` raises a pylon, no case pulls it upward or comes too close to anything surveyed under its spans, and no smaller multiple of 0.1 m would do. `a` gives up only if every raise up to 50 m falls short or makes a design that couldn't be opened.
- **Two slips in the files.** No design opens with a cabin that's too light or with ground that leaps, as the limits above describe them.
- **Your files.** The program only reads files, or saves one by a library call that refuses a name that's taken. On a disk that has neither hard links nor a rename that refuses to replace, such as some shared folders, that call could replace a file that another program creates at the same instant.

## What's only tested
- **Sags and pylon loads** are worked out in floating point, and compared with a model that places each cabin.
- **Reading the files** is tested with examples and with generated designs, both whole and spoiled. That covers opening a design that's within the limits, and refusing bad rows and buried roofs.
- **The screen** is read back for generated designs, windows and zooms, and its band, marks, verdicts and numbers are compared with the proved answers. The rest of the wording has examples, such as a held pylon's height and the warning from `q`. Of the verdicts' colours, only the band's are tested.
- **What each key does** is tested with examples, and the keys for findings and trials are tried on generated designs too.
- **The number of findings** in the heading is only tested. So is where one tight spot ends and the next begins, which is compared with a walk along each millimetre of small designs.
- **Ties** between two cases, or two things that are equally close, are tested for which is named.
- **A trial** is compared with its saved file opened afresh. That the file will be read back as the trial's pylons is also checked on every save.
- **Saving** is tested to keep all but the changed numbers and to take the lowest free name. It's tried with crashes, a full or failing disk, and several savers at once.
- **Size** is tried on a 100 km line with a million ground points, 400 spans and 8 cases. It opens in 3 to 5 seconds, and answers a key in under half of one. A step or `a` takes under a second, even if all of the line is tight.

The ranges of numbers, the order of the pylons and that the cursor is between the stations are checked as the program runs, wherever the compiler hasn't proved them.

NOTES.md has the other rules and assumptions, and AGENTS.md has a map of the code.
