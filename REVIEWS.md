# Reviews

## 2027-01-07, of 8e6c902
**No bug was found.** All of this was run on the built program, in a terminal.

- **The answers.** 300 generated designs, with walls, gaps, roofs at pylons and roofs with their own figures, were compared with a model written apart from the code. The closest clearance, the counts of survey points and of uplift, and `a`'s raise all agreed. Each design then got 90 random keys and six resizes, with no panic, and the trials that were saved agreed with the model too.
- **The files.** About 90 odd headers, numbers and options, with semicolons, tabs, other line endings and encodings, ditto marks, short rows, repeated columns and rows, and files cut short. Names with line breaks, escapes and wide characters.
- **Saving.** Ten forms of pylon file, a folder or a link in the way of the new name, the pylon file replaced while open, and the folder removed.
- **Size.** A million ground points, with up to a million tight spots, open in under 4 s, and keys take under 1 s. Only contrived lines were slower: `a` took 6 s with 480 wires of rising figures at one pylon, and opening took 19 s with 2,000 roofs that were each 50 km long.

### For the owner to decide
Each of these is as README.md or NOTES.md has it, or is left open by them, but could hurt a user. The worst is first.

1. **A ground elevation that's far too low is taken as surveyed and clear.** With stations at 0 and 60 m, both ropes at 3620, and the ground `0,3600` `20,3600` `40,3600` `60,3614.5`, the far end is TIGHT at 1.20 m. If the file is cut short at `60,36`, or has `60,0` for "no data", there's no tight spot and no gap, and that end is CLEAR by over 3,400 m. Should a drop like that be refused, as -9999 is?
2. **A header that's nearly right drops every roof's own figure.** On the sample, `7` for Panorámica 154 gives 7 tight spots. Under `Min_Clearance_M`, `min clearance m`, or the right name with a no-break space after it, there are 6 and no warning. The ticket accepts that for misspellings, but the last can't be seen in a spreadsheet.
3. **One tension serves every span.** The sample climbs 407 m, which with full cabins is some 150 kN between its ends. That case has 6 tight spots at 320 kN, and 14 at 170 kN. Only README.md warns of it.
4. **Cabins have no length.** On a span that climbs 1 in 2, a mast passes with 5.04 m. Moved 1.5 m downhill, which is half a cabin, it has 4.29 m.
5. **A roof in a survey gap isn't checked for a mistyped elevation.** `Tower,720,725,95` on the sample is counted as passing, though its stretch stays unsurveyed.
6. **A small window can call a stretch tight and give only a roof that passes.** Give Colegio Ayacucho `2` and Tumusla 105 `30`, and measure from 240 m to 270 m at 40 by 18. It reads "TIGHT 2.59 m ... needs 2.00 m over Colegio Ayacucho", with nothing on Tumusla 105. This bears on the open question in NOTES.md.
7. **A roof that starts before the first station is in no column's count.** Add `Canopy,-6,8,3622` to the sample. It's checked, drawn and listed, and the heading has 245 points under the line, but a measurement from station to station has 244. README.md called it proved that no point is counted in no column, which the claims don't say.
8. **A file that's a link out of the design's folder can't be opened,** so two designs can't share one ground.csv that way. It says "access is denied", after advice on package.stet that's meant for a programmer.

## 2027-01-07, of 2adaf64
**No bug was found.** This second review of the same code looked where the first didn't. All of it was run on the built program, in a terminal.

- **The findings and the readout.** 200 small generated designs, many after a trial, were compared with a separate model that walks every millimetre. It agreed on all 1,804 tight spots, 639 gaps and 199 upward pulls in the list, and on the heading's counts of them. It also agreed on the verdict, clearance, case and count of 1,256 readouts and measurements.
- **The terminal.** 80 runs of random keys gave the same screen and saved files whether typed singly or all at once, with no panic. Also tried: Ctrl-Z and `fg`, a paste, pipes, `TERM=dumb`, and windows from 1 by 1 to 700 by 250.
- **Folders and files.** About 30 ways to start it and name the folder, saving after each one that opened. About 30 more odd files, with thousands marks, separators inside names, and bad rows after blank lines and cells of several lines.
- **Size.** 300 cases, 5 million ground points, and a list of 220,000 findings. The slowest opened in 5 s, and the slowest key took 4 s. A million points under one pylon's spans make each step take 2 s, so a key that's held down runs on long after it's let go.

### For the owner to decide
These are besides the eight above, which still stand. The worst is first.

1. **A load case that's wrong by a thousand times is taken as given.** On the sample, write the full cabins' 1600 kg as `1.600`, with a thousands point as in Bolivia, or as `1,600` in a file with semicolons. It's read as 1.6 kg, and 6 tight spots become 2. With all cabins in tonnes there's 1. Nothing warns, and no screen shows a case's numbers. Should a cabin of under some tens of kilos, other than 0, be refused?
2. **On a long, slack span, a real rope hangs lower than the parabola.** Take a level span of 1,000 m, with its ropes 88.5 m above flat ground, and the case `Bare,170,11,0,60,4`. It's CLEAR at 5.18 m. A catenary gives 4.51 m if the 170 kN is at mid-span, and -0.11 m if it's at the pylons. SPEC.md asks for a parabola, but NOTES.md's rule 5 says that a real cabin never hangs lower than the band, and README.md's limits don't mention it. Should they, or should a deep sag get a warning?
3. **After a zoom out, a measurement can highlight an X and read CLEAR.** Open the sample at 80 by 24, and press `h`, `m`, `h` eight times, and `0`. The highlight in `check` takes in the Radio mast's X, but the readout is "CLEAR 12.60 m". That's right for the stretch that it gives, which ends at 1,094.99 m, since the mark keeps the edge of its old column. NOTES.md says that a measurement takes in whole columns at both ends. Should the mark widen with the zoom, or that line change?
4. **Ctrl-C loses an unsaved trial with no warning.** A test shows that it's meant to, but README.md and the help mention only `q`, which warns.
5. **Nothing on the screen says which pylon file is open.** With `--pylons pylons-1.csv` there's no TRIAL and no file name, so a saved trial can be taken for the design itself.
6. **In the smallest window, the arrows move a pylon unseen.** On the sample at 40 by 18, `e` leaves only "The window is too small to show the held pylon", but ↑ and ← still change it. The heading does say TRIAL once it's let go.
