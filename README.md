# scanfit

scanfit checks a stamped sheet-metal part against its drawing. You give it the points from a 3D scan
and the points of the drawing, and name the surfaces that the part is mounted on. It turns and
shifts the scan to fit those surfaces, however the part lay on the table. Then it judges each
surface against its own tolerance, and reports the high and low areas in micrometers (µm).

It's proved that the verdicts follow from the measurements. That the alignment and the measurements
are right is only tested. Read [Limits](#limits) and [What's proved](#whats-proved) before you rely
on a pass.

## Inspecting a part
1. Save the drawing and the scan as CSV files, with the columns that [Input](#input) gives.
2. Crop the table and the clamps out of the scan, because every point is judged.
3. Run scanfit on the two files, with `--mount` for each mounting surface. Add `--max-gap` if it
   should also look for [missing metal](#missing-metal).

To try it on a sample bracket, run these commands from the top of this project.

    stet build -o tmp/scanfit
    cd tmp
    sh ../samples/bracket.sh    # writes a sample drawing.csv and scan.csv
    ./scanfit drawing.csv scan.csv --mount base --mount tab

```text
Part: FAIL
The scan was turned by 11.52° and shifted to fit the mounting surfaces.
They hold 5 of its 6 motions. The best fit of the whole part set the rest.

Lengths are in µm. High is outside the drawing's surface, and low is inside it.
Region        Verdict  Points  Tolerance  Lowest  At                      Highest  At
base (mount)  pass       5877      ±50.0   -16.5  (43754, 8049, -16)        +16.7  (34655, 33250, 17)
bends         pass       1562     ±300.0   -15.6  (-345, 42351, -4)         +19.5  (-4993, 4551, 35351)
wall          FAIL       3053     ±100.0  -181.3  (-5181, 29751, 20050)     +21.2  (-4979, 47951, 11650)
flange        FAIL       3053     ±200.0   -11.2  (-10345, 49351, 39989)   +329.3  (-39745, 40953, 40329)
tab (mount)   pass        731      ±50.0   -15.9  (27354, -16, 3851)        +15.5  (40654, 15, 350)

Areas out of tolerance:
Region  Area  Points  Across    Peak  At
wall    low       95    9900  -181.3  (-5181, 29751, 20050)
flange  high    1142   50425  +329.3  (-39745, 45852, 40329)
```

The first line is the part's verdict. The first table gives each region's verdict, and its lowest
and highest point, in the drawing's coordinates. The second lists the flaws. This bracket has a dent
in its wall that's about 10 mm across, and its flange is bent up.

The program exits with 0 if every region passes, 1 if any doesn't, 2 if the input can't be used, and
3 if the report couldn't be written.

## Words that this page uses
- The drawing is a list of *reference points*. Each belongs to a *region*, which is a named surface
  with one tolerance.
- A *step* is the distance from one reference point to the next, or from one scanned point to the
  next where the text says so.
- A scanned point's *reading* is how far it is outside the drawing's surface, and is negative
  inside.
- A part has six *motions*, which are three turns and three shifts. Any that the mounting surfaces
  don't hold is *free*. A flat base alone leaves the part free to slide two ways, and to spin.
- A *flange* is any flat beyond a bend that isn't a mounting surface. It's *sprung* if that bend is
  more open or more closed than it's drawn, so that the flange is further out toward its tip.
- A *cut edge* is the narrow face around the sheet's outline, or inside a hole.
- A *stray* is a lone scanned point that's far from the part, such as dust.

A length with no unit is in micrometers.

## Input
Both files are UTF-8 CSV with a header. Columns may be in any order, and others are ignored.
Coordinates are in micrometers, may have fractions, and must be within 25 m of 0.

| File | Columns |
|-|-|
| Drawing | `x_um,y_um,z_um,nx,ny,nz,region,tolerance_um`. The direction points out of the metal. A region has one tolerance, which applies both ways. |
| Scan | `x_um,y_um,z_um` |

| Option | Meaning |
|-|-|
| `--mount REGION` | This names a mounting surface to align on. Give at least one. |
| `--min-points N` | A region with fewer scanned points is unmeasured. It's 10 by default. |
| `--min-area-points N` | An area out of tolerance with fewer points is counted instead of listed, unless it has a stray. It's a whole number, at least 1, and is 1 by default. |
| `--spacing UM` | This is the widest step between reference points. It's measured if you leave it out, so give it only if the drawing is sampled very unevenly. |
| `--max-gap UM` | This looks for missing metal in every region. No reference point may be further than this from metal that was scanned. It's a whole number from 0 to 25000000. |
| `--max-gap REGION=UM` | This gives one region its own limit, as where a clamp hides part of it. That wins in either order. Of repeats, the last wins. A region with no limit isn't checked. |

## Verdicts
| Verdict | Meaning |
|-|-|
| pass | The region has enough points, all are within its tolerance, and no gap is over its limit. |
| FAIL | It has enough points, and at least one is out of tolerance. |
| UNMEASURED | It has too few points. |
| UNALIGNED | It has enough points, but the alignment can't be trusted. The report says why. |
| INCOMPLETE | It would pass, but has a gap that's over its limit. Metal is missing or wasn't scanned. |

NOTES.md has the finer rules.

## Small areas
Where a surface crosses its tolerance, a scanner's noise leaves a fringe of specks. With
`--min-area-points N`, an area with fewer than N points is *small*. A region's small areas, high and
low together, make its last row, which gives their number and their total of points. Every area
with a stray in it is listed. So are the ten worst of the others, and the rest go in a "more" row.
The listed areas come in one order, worst first. Here N is 3:

```text
Areas out of tolerance:
Region  Area     Points  Across    Peak  At
flange  low           4    3000  -300.0  (28000, 1000, 13700)
flange  high          3    2000  +260.0  (35000, 1000, 14260)
flange  3 small       4
```

- A small area still fails its region. It can be a burr or a deep dent as well as noise, so read the
  region's lowest and highest too.
- An area with a stray in it is never small, so that you can find the stray and crop it out.
- The areas where metal is missing or wasn't scanned are never small.

## Missing metal
**Without `--max-gap`, missing metal passes,** since only scanned points are judged, and the report
doesn't say that none was looked for. With it, each scanned point *marks* the spot under it on the
drawing, even if it's out of tolerance, and the mark runs on through the sheet to serve the
underside and the cut edges. A stray marks nothing. A reference point's *gap* is its distance from
the nearest mark, and it's *bare* if that's over its region's limit. If the scan is aligned, the
report then ends like this:

```text
Gaps in the scan:
Region  Limit  Widest  At
base     1200    3000  (8000, 6000, 0)
bends    1200       0  (19236, 0, 196)
wall     1200       0  (22000, 0, 4000)
flange   1200    4000  (34000, 0, 14000)
tab      1200       0  (2000, -4000, 4000)

Areas where metal is missing or wasn't scanned:
Region  Area  Points  Across  Widest  At
base    bare      36    8485    3000  (8000, 6000, 0)
flange  bare      39   12166    4000  (34000, 0, 14000)
```

### Choosing a limit
1. Start with the widest step between neighboring scanned points, where the scanner sees the part
   worst. Take half as much again, since a scan stops short of outlines and holes.
2. If only the inside of a bend is scanned, its marks spread apart toward the outside. Multiply that
   region's limit by the outer radius over the inner. At a sharp fold, or on a bend that's drawn in
   steps of over 30°, add the sheet's thickness instead.
3. If the report says that the mounting surfaces hold fewer than 6 motions, add two reference steps.
   The part can be that far to one side. A thin sheet that's scanned on one side can also be laid on
   the wrong side of a flat tab, which adds its thickness.
4. Where a clamp hides part of a region, give that region a limit of its own, which reaches from the
   scanned metal to the furthest hidden point. Draw that area as a small region, so that the rest
   keeps a tight limit.

To check a limit, inspect a few good parts with `--max-gap 25000000`, and read their widest gaps.

### How much can still pass
A step here is the drawing's, as only reference points are checked. So a tight limit needs a fine
drawing as well as a fine scan.

| Missing metal | Can pass up to about | With a limit and a step of 1000 |
|-|-|-|
| A short flange, or a notch's depth | the limit and a step | 2000 |
| The same, in a direction that's free to slide | twice that, shared between the two ends | 4000 |
| An oversize hole | the limit and a step, all around | 4000 on its diameter |
| An extra hole | twice the limit and 1.5 steps across | 3500 |
| A tear or a slot, of any length | twice the limit and a step wide | 3000 |

- A region with a wide limit for a clamp lets that much go missing anywhere in it. If the part is
  free to slide, its shortness may also be put at that end.
- A scanned cut edge marks as far in as the sheet is thick, so that much more can pass beside it.
- **Faces that are back to back and up to 10000 apart are taken for a sheet.** So if only the
  outside of a narrow channel is drawn, one wall's marks serve the other, and can hide a hole in it.
  Draw both sides of such a part.
- Where the drawing has no far side, a mark has no depth, so cut edges there have to be scanned.

## Limits
These are grouped by what you risk, with the worst first.

### A bad part can pass, or have its flaw misread
- If the drawing has both sides of the sheet, a point is measured against the side that it's closer
  to. So **a point deeper than half the sheet may be taken for the far side:** a dent of 700 in a
  sheet of 1000 reads as -300 there, and **a face that's a whole sheet out of place can pass.** To
  rule that out, draw only the side that you scan. On a bend, half way is judged from an arc through
  the reference points. That can be off by about 5% of the sheet if they're over 30° apart.
- With both sides drawn and a tolerance of half the sheet or more, no point inside the sheet can
  fail.
- **A shallow bend can fit both sides equally well, and a bump may then pass.** At 20° or less,
  or more in a noisy scan, the two sides have nearly the same shape. The scan then goes on the side
  that moves it least, and on the wrong side of a sheet of 800, a bump of 700 reads as -100. To rule
  that out, draw only the side that you scan, or give each side its own regions and mount on the
  scanned side's.
- **Some scans fit two places equally well,** as a flat plate fits both its sides, and a symmetric
  part fits either way around. Then the scan goes in a place that puts it on the named mounting
  surfaces, and of those in the one that turns it least. So name the side of a flat plate that you
  scanned, or its dents will be reported as bumps.
- The surface reaches two reference steps beyond its outline and into its holes. In a direction
  that's free, extra metal can use that at both ends, so up to four steps of it can pass. So can an
  unpunched hole that's up to four steps across.
- A hole in the scan looks like unscanned metal. So if the mounting surfaces leave the part free
  to slide, and so much is hidden that the drawing's hole could be in the hidden part, an unpunched
  hole or a burr at the scanned end can pass. Scan both ends, or name a mounting surface that stops
  the slide.
- If the drawing has its cut edges, **a flaw that looks just like one can pass:** a burr along the
  edge of a flat plate, or low points in only the last line of a scan that's free to slide.
- If an end is hidden, or the scan is very sparse, the part may be able to slide or turn until a
  stray is on its surface. That looks just like a thin scan of a good part, so **such a stray can
  pass.** And a mounting surface with no more points than there are strays may be taken for them.
- A point that's repeated in the scan counts each time, so one spot can be enough to measure a
  region.

The next two can make a reading wrong either way, so they can also fail a good part.

- A point belongs to its reference point's region, so a border is only as exact as half a step.
- A bend is measured from the round surface that its reference points describe. The table below says
  how far off a reading can be. Draw a shape finely enough for the tolerances on it and beside it.

| Shape | Steps around it | Reference points in rows | Scattered |
|-|-|-|-|
| A bend | up to 20° | 1% of a step | 3% of a step |
| A bend | 20° to 30° | 1% | 3%, but as below at any gap of over 30° |
| A bend | over 30° | It's taken for flats that meet sharply, and reads up to step² / (8 × radius) off, which is 10% at 45°. Beside a flat, it can be four times that. | The same, by the width of each gap |
| A cone | up to 20° | 2% | 6%, and more at a wide gap |
| A dome, a saddle or a corner where two bends touch, which all curve both ways | up to 20° | 5%, or 12% if the rows are staggered | About 15%, and over 30% on a saddle or at a wide gap |

Only one curve is followed where there are two, so the error there is about gap² / (2 × radius),
where the gap is how far a point is from a reference point. No reading is truer than the drawing's
own coordinates and directions. Where two bends are under a step apart, the 1% can be 1.1%.

### A good part may not pass
- The alignment allows for a sprung flange only if it's flat, has 2% of the reference points, and is
  sprung by at most 11°. Any other flaw in a flange can still slide or turn a part that's free to
  move, and so fail a good mounting surface. That may be a curl, a twist, or an offset at its root
  that leaves the whole flange high or low. At a bend of 3° or less, even an offset that's within
  tolerance can do it. Name mounting surfaces that stop the slide.
- A nearly flat part is held little better than a plate is, so a narrow one with a noisy scan may be
  turned by a degree or two within its outline.
- Up to five stray points, each at least five reference steps clear of the part, are left out of the
  alignment. They still fail their regions, and are listed. **Any more than five stay in, and so may
  a nearer one:** one within two steps always does, and one beyond three seldom does. Those pull no
  harder than a point at the tolerance, but can still upset the alignment, and add flaws that aren't
  there. The part can't pass with them, so crop them out and run it again.
- Some scanners write rows of `0,0,0` where they saw nothing. A few thousand can slide a good part
  by several millimeters and fail its good regions, with no doubt in the report. Remove them first.
- Metal that wasn't scanned looks the same as metal that's missing, so with `--max-gap` it can make
  a good part INCOMPLETE.
- A good part may not pass if a coarse patch has under 1% of its region's reference points, and a
  point there may be measured against the far side. Make the patch a region of its own, or give
  `--spacing` the widest step.
- Against a drawing that's sampled wholly at random, a good point by a sharp corner can be read
  against the other face, and fail.
- Cut edges that are in a mounting surface's region, and weren't scanned, can leave a good part
  UNALIGNED. Give them a region of their own.
- A drawn cut edge that has only a few scanned points may be reported as a flaw.

### A run can be slow, or too large
- **Some inputs take a hundred times as long.** The large bracket below takes about a second. With
  `--spacing 5000` it takes about a minute and a half, and so does the wrong part's scan. With a
  million rows of `0,0,0`, it takes about a minute.
- Reference points are numbered in 32 bits, so a drawing can have about four billion.

The usual times below are for four cores with AVX-512. test/reports.sh has the commands.

| Sample | Scanned points | Reference points | Time | Memory |
|-|-|-|-|-|
| Bracket, drawn on both sides | 4,400,000 | 1,000,000 | 0.6 s | 155 MB |
| Flat plate with two holes, drawn on both sides | 1,000,000 | 200,000 | 0.2 s | 35 MB |
| Hat channel, mounted on one flat | 42,000 | 4,600 | 0.8 s | 16 MB |

A point by a sharp edge is measured on its own, so a drawing that's mostly sharp edges is slower. So
is one that's curved all over: a million such reference points take 3 s and 400 MB.
A scan with strays takes two or three times as long, or up to ten if it's also thinly scanned.
A sprung flange takes about 8 s and 220 MB at the size of the bracket.
With `--max-gap`, the bracket takes three or four times as long and up to 450 MB, the plate up to
twice as long, and the hat no longer. That's whatever the limit, and with half the scan missing too.

## What's proved
The numbers are those of the rules in NOTES.md. The claims to start from are on `main`, `inspect`,
`Inspection.check_gaps`, `Listing.of` and `Tree.nearest_each`.

**It isn't proved that a good part passes, or that a bad one fails.** The proofs take the alignment
as it was found, and each point's reading as it was worked out. That those are right is only tested.
So is reading the files and options, and handing them to the proved code. Limits, above, has bad
parts that pass.

**Verdicts (1, 2, 6)**
- Each scanned point gets one reading, against one of the drawing's reference points, and is counted
  in that point's region.
- A region passes only if all its readings are within its own tolerance, and fails only if one
  isn't. For a tolerance of up to a meter, rounding lets through no more than 0.0501 µm.
- It's unmeasured exactly when too few of its points have the drawing's surface under them. A point
  that's repeated in the scan counts each time.
- No region passes or fails if the fit says that it didn't settle, if the alignment is flagged as
  doubtful, or while a mounting surface is unmeasured. A wrong alignment isn't always flagged.
- The report starts with `Part: pass` exactly when every region passes. Apart from `--help`, the
  exit code is 0 only if they all pass and the report was written.

**Gaps (12, 13)**
- A region with a `--max-gap` limit passes only if each of its reference points has a mark within
  that limit, to the nearest µm. Placing the marks, and measuring to them, are only tested.
- Checking gaps changes no alignment, reading or listed flaw, and never makes a part pass. It can
  only turn a region's pass into INCOMPLETE, and only if that region has a limit.

**Small areas (15, and part of 11)**
- An area is small exactly when it has fewer than `--min-area-points` points, and no stray was found
  in it.
- Every area in which a stray was found is listed. The other areas get just the rows that they would
  have had without those.
- Whatever that option is, a region's listed, "more" and small areas add up to all its areas, and to
  all their points.

Finding the areas and their strays, putting the worst first, and printing the rows are only tested.

**The motion (3)**
- Every point is measured after the same turn and shift. The turn keeps lengths and right angles to
  1 part in 10^12, and never mirrors.

**The nearest point (4)**
- For each reading, the fast search finds the same nearest reference point as a plain search in
  64-bit floats, ties included. This is proved for coordinates within a kilometer of 0.
- The reading is taken against that reference point, with two exceptions: the reference point is by
  a sharp edge, or the scanned point is below it by at least a tenth of the sheet's least thickness.
  There, the choice of face is only tested.
- While aligning, the program may use another search, the walk between cells, which is only tested.

## What's checked on every run
The program stops if either of these is false, and the proofs above rely on that.
- The quaternion that a turn is made from has a length of 1.
- Sorting the reference points into the tree loses none.

## What's only tested
Tests check each of these on examples or on generated parts, but none is proved.
- **Rule 4:** An F64 distance between whole points isn't rounded, so the plain search in F64s is the
  one in integers. The walk between cells, which an alignment uses, finds the nearest point too, and
  so do the searches that take only points that face a certain way.
- **Rules 5 and 7:** The fit finds the part and the side that was scanned, and follows the mounting
  surfaces. A part that's free to slide or turn is placed on its holes, outline and cut edges.
- **Rule 6:** A fit that says it has settled has arrived, and mounting surfaces that are scanned too
  thinly are doubted.
- **Rule 8:** A point stays on its own side of the sheet, in the fit, in choosing a place, in the
  tallies and in the areas.
- **Rule 9:** The bends are found, and a reading on one is as true as Limits says. The figures for
  cones, for bends over 30° and for scattered or staggered domes were only measured once.
- **Rules 5, 10 and 11:** The strays are found, told from a thinly scanned surface, and listed. That
  each gets a reading, which counts toward its region's verdict, is proved.
- **Rules 7, 10 and 12, for gaps:** Each mark has the right place and depth, a stray makes none, and
  the distance from one is measured rightly. The mark that's found is the nearest, so a good part
  isn't INCOMPLETE, and the bare points are grouped into the right areas. The amounts that can still
  pass are worked out from the rules, and aren't tested.
- **Rule 14:** `--min-area-points` changes only the table of areas out of tolerance.
- **Rule 16:** A sprung flange is found and fails, and leaves the mounting surfaces in place.
- The sheet's thickness and each region's spacing are measured rightly, and fine regions join coarse
  ones. The sharp edges are found, and a point by one is measured against the face that it's on.
- A reading has the right size and sign, even beyond the surface's edge.
- The files and options are read rightly, each row gets its region and tolerance, and sorting the
  scan keeps the same points.
- The high and low areas and the rest of the report are right, and unusable input exits with 2.
- The quick reader, the contacts, the sums, the sharp edges, the areas and the gaps match plain
  versions that are kept in the tests. The three samples' reports match saved ones, and the report
  at the top of this page is the program's.

## How it works
src/align.stet tries 26 starting positions on a sample, so the part can lie any way around.
src/sides.stet moves each result through the sheet to find the side that was scanned, and
src/slide.stet searches the free motions for a place where the holes and outline agree.
src/seat.stet pushes a scanned cut edge along those motions until it's on the drawing's.
src/place.stet has the rules for choosing among the results. Each fit, in src/fit.stet, repeats two
things until the scan stops moving: match each point to its nearest reference, and turn and shift
the scan toward the surface there. If that alignment shows signs of strays, src/strays.stet makes it
again without them.

If a flange is sprung, src/sprung.stet aligns a copy of the scan that has it bent back, and that
motion is used for the scan itself. src/reseat.stet puts back a part that a slighter spring has
drawn off its mounting surfaces or over its outline.

Most of the time goes on matching and moving, so they take 16 points at a time with SIMD. F32s only
rule out points that are plainly further. Close calls are settled in F64s, and sums keep their
order, so the answers are those of the plain methods to the last bit.

| File in src/ | Its job |
|-|-|
| drawing.stet, spacing.stet | Build the drawing, and measure each region's step. |
| edges.stet, faces.stet | Find the sharp edges, and choose the face that a point is on. |
| nearest.stet, layout.stet | Keep the reference points in a tree, and search for one query. |
| margins.stet | Says how far an F32 distance can be from the true one. |
| packets.stet | Searches for a dense run of queries together. |
| waves.stet | Searches for scattered queries by turns. |
| cells.stet | Walks from a guess, when a small drawing has to be tried many ways around. |
| matcher.stet, look_up.stet, contacts.stet | Move the points, and measure each against its reference point. |
| forms.stet, survey.stet | Find the reference points that are on bends, and join each to the next by arcs. |
| bends.stet | Measures a point from those arcs. |
| flats.stet | Finds the drawing's flats, and the hinges between them. |
| hinges.stet, squares.stet | Fit a scan as if the flats could swing, to measure their springs. |
| suspects.stet, crowd.stet | Find the scanned points that are far from the drawing and from each other. |
| thickness.stet | Measures the sheet, both as a whole and at each reference point. |
| marks.stet | Makes the marks, and finds the nearest to a point. |
| gaps.stet, patches.stet, coverage.stet | Find the bare points, group them, and judge their regions, after all else is done. |
| shortlist.stet | Keeps the candidates that a rule can't tell from the best. |
| nudge.stet, pace.stet | Limit how far a fit moves in a round, and brake one that goes to and fro. |
| sums.stet | Adds up the fit's equations. |
| quick_input.stet | Reads an ordinary file on every core. A pipe or a quoted cell goes to the slower input.stet. |
| points.stet | Keeps a point in 8 bytes if all are whole micrometers within a meter of 0, and otherwise in 24. |
| readings.stet, tally.stet | Keep only the count and the extremes of a region's readings. |
| proofs/ | Has the longer proofs. None of it is in the built program. |

Most tests are in the .tests file beside their code. The scripts in test/ run the built program, and
test/helpers/ generates their parts. Those in slow/ do the same on many more parts.
