# Notes

## Open questions
None.

## Rules that must always hold
1. A region never passes if any point measured on it is out of that region's own tolerance.
2. A region with too few points is marked unmeasured, and neither it nor the part can pass.
3. Alignment only turns and shifts the scan. It never stretches or mirrors it.
4. On whole-micrometer coordinates, the nearest reference point is exactly the one that a plain
   search picks. Of equally near points, that's the first in the file.
5. The mounting surfaces decide how the part sits, even if they're thinly scanned, so a bent flange
   can't hide by tilting the fit. No real flaw is hidden by moving the scan, beyond the limits that
   README.md gives.
6. Nothing passes on an alignment that didn't settle, or whose mounting surfaces weren't measured.
7. Within the limits that README.md gives, a good part passes, however it lay, however shallow its
   bends, and whether one side of the sheet was scanned or both. If gaps are checked, it has to be
   scanned all over, and its limit has to cover the gaps between its scanned points. Where it's free
   to slide or turn, it may need two reference steps more.
8. A point less than half the sheet deep is never measured against the far side.
9. A good bend passes and a bad one fails, wherever the scanned points fall among the reference
   points.
10. A few stray points never add a flaw elsewhere on the part, and never hide one. No stray ever
    hides missing metal.
11. No scanned point goes unjudged. A stray is measured, fails its region and is listed, however
    many there are. None ever pushes another area off the list.
12. A checked region never passes while one of its reference points is further than its limit from
    every mark.
13. Checking gaps never changes the alignment, a reading or a listed flaw, and never lets a part
    pass that otherwise wouldn't.
14. `--min-area-points` never changes the alignment, a verdict, a region's lowest or highest
    reading, or the exit code.
15. A failed region's rows add up to the same number of areas, and of points, whatever
    `--min-area-points` is.
16. Within the limits that README.md gives, a sprung flange never tilts the part off a good mounting
    surface, or makes that surface fail, whether one side is drawn or both.

## Other rules
### Aligning the scan
- The fit is least squares, on all the mounting surfaces together. Each counts the same, whatever
  its size, and they aren't ranked as primary and secondary datums are. A point that's out of
  tolerance pulls no harder than one at the limit.
- A fit has settled when a round moves the part by less than 0.01 µm. It gets 100 rounds. After 50,
  the free motions stop once a round changes the other surfaces' readings by under 1 µm on average.
- The alignment isn't trusted if the scanned parts of the mounting surfaces hold fewer motions than
  the whole surfaces would, as when a face is scanned along one line.
- If they leave the part free to slide or turn, the best fit of the whole part settles those motions
  alone. It then goes where its holes and outline agree with the drawing's, if such a place is found
  within 10 million matches, and within 3,000 for each scanned point.
- Low points at the end of a scan are taken for a cut edge if a free motion can lay more than five
  of them on one.
- Places fit equally well if neither's misfit is over half as much again as the other's. Misfit is
  counted beyond the drawing's tightest tolerance, so a part isn't turned around to put a flaw on a
  looser region.
- The side that was scanned is told by the shape of the bends, and then by the outline. For that,
  the sheet is taken to be about as thick all over, and a bump counts the same from either side,
  unless it's just as high as the sheet is thick. If places tie on those, on the mounting surfaces
  and on the turn, the one that moves the scan least is used.
- If a flange is sprung, the part goes where it would if the flange were bent back at its root, and
  is then measured as it was scanned. That's done if its tip is out by over twice its tolerance, or
  if it's out of tolerance by an angle of over 1°. The best fit may even out a slighter spring,
  unless that spoils a mounting surface or an outline.
- A flange isn't taken to be sprung past flat. Of places that fit equally well once it's bent back,
  one that needs plainly less spring comes first.

### Strays
- A stray is out of tolerance, is over two steps from its reference point, and has at most four
  other scanned points within three steps. It isn't one of many that are about as far off, as on a
  bent flange. Nor is it a point that the part can be placed to take in, unless that puts flaws
  elsewhere or pulls the part off its holes and outline.
- The alignment is just what it would be without the strays that it leaves out. If there are more
  than five, those are the furthest.

### Measuring a point
- A point's deviation is its height above the surface at its nearest reference point. It's rounded
  to 0.1 µm, and judged as it's printed. A deviation equal to the tolerance passes.
- On a flat, that surface is the reference point's plane. On a bend, it's the round surface through
  the reference points, which meets the flats smoothly, even between two points. A point is measured
  from it whether its nearest reference point is the bend's or the flat's.
- Two flats with no reference point between them meet sharply, however slight the angle. A single
  line of points between them is taken for a bend if it's under 30 degrees from each.
- Where two faces meet at 30 to 150 degrees, a point is measured against the face that it lies on,
  even if a reference point of the other face is nearer. At a bend's cut edge, and between its two
  sides, the round surface says which face that is.
- The sheet's thickness is measured from the drawing, at a sample of each region's points. The far
  side is looked for behind any point that's a tenth as deep as the thinnest of those places.
- A region's spacing is the widest step from one of its reference points to its nearest neighbor,
  leaving out the widest 1%. If over a quarter of its points are in three or more evenly spaced
  lines, it's at least 0.6 of the distance between those.
- The surface reaches sideways from each reference point by twice its region's spacing, or as far as
  the spacing of a coarser region that it borders. A point beyond that deviates by its distance from
  there.

### Verdicts and areas
- Only the number of a region's points counts toward `--min-points`, and not how they're spread. A
  region with too few is unmeasured even if some are out of tolerance.
- The part's verdict is FAIL if any region fails, and otherwise UNALIGNED, UNMEASURED, INCOMPLETE or
  pass, in that order.
- Points out of tolerance on the same side make one area if they're within a few steps of the scan,
  or of the drawing if that's coarser. The strays that the alignment left out make areas only with
  each other.

### Missing metal
- A scanned point that has no surface under it marks nothing. On a bend, a mark starts on the round
  surface.
- A mark runs straight into the metal, as deep as the sheet is thick at its reference point. So one
  on a cut edge never runs on to the opposite edge, even across a tab that's under 10000 wide. It
  has no depth where the far side is another sheet's.
- A point that's measured against a cut edge marks from the nearer side of the sheet instead, if
  it's within that side's tolerance, or is out of tolerance and inside the edge.
- A gap is measured to the nearest mark of any region, and is rounded to a whole µm. Of equal gaps,
  the first in the drawing comes first. If there's no mark at all, every gap is shown as ∞.
- A mounting surface that's INCOMPLETE still aligns the part.
- A region's bare points make one area if they're within a few steps of the drawing, or are on the
  two sides of one patch. The ten with the widest gaps are listed, and the rest are counted.
