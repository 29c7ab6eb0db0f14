# Reviews

## 2027-01-08, of e807533
I tried odd numbers, names, line ends and options, empty, doubled, swapped and piped files, a full
disk, coordinates at the limit, scans in millimeters or with the table left in, and
`--min-area-points` from 1 to 9999. Those were all handled properly. None of 500 generated good
brackets failed, in any pose, scanned fully, unevenly or in part. Several hundred flawed ones
(sprung, dented, twisted, too long, mirrored or unpunched) led to the first bug.

### Bug 1: a sprung flange tilts the fit, and the part can pass
With `L.py` below, this is an L bracket of 800 µm sheet, drawn on both sides, with ±200 everywhere.
Its base is exactly flat, and its 40 mm flange is 3° open, so the tip is over 2000 µm out. The scan
has no noise, and its base already lies on the drawing's. A clamp hides a strip of the base.

    python3 L.py 20000 40000 800 90 -3 200 2
    awk -F, 'NR == 1 || $1 <= 5000 || $1 >= 14000' s.csv > clamped.csv
    scanfit d.csv clamped.csv --mount base

- **Right:** the scan isn't turned, and the flange and the part fail. Rule 5 says that "a bent
  flange can't hide by tilting the fit". With one side drawn (a last argument of 1), the flange
  fails at -1096.9 to +1033.9.
- **Got:** `Part: pass`, and exit 0. The scan "was turned by 3.03°", and the flange reads -13.9 to
  +8.4. It also passes with `--max-gap 1600` if that strip is left out of the drawing too, so that
  the base is two seats.

With the base fully scanned (s.csv), the wrong surface is blamed, or the part still passes:

| Arguments of `L.py` | Turned by | The flat base | The sprung flange | Part |
|-|-|-|-|-|
| `20000 40000 800 90 -3 200 2` | 3.44° | FAIL, -399.9 | pass | FAIL |
| `30000 40000 1200 90 -3 100 2` | 3.30° | FAIL, -588.5 | FAIL, but reads only -106.7 | FAIL |
| `15000 40000 600 90 4 300 2` | 3.49° | pass | pass | pass |

README.md's limit on points deeper than half the sheet doesn't cover this: the base has none.

```python
# L.py BASE FLANGE SHEET BEND SPRUNG TOLERANCE SIDES: writes d.csv and s.csv
import sys
from math import sin, cos, radians
B, F, T, A, S, tol, sides = map(float, sys.argv[1:])
def part(a, step, side):
    h, R = side * T / 2, 2000
    for u in range(step // 2, int(B + R * a + F), step):
        t, v = min(max(u - B, 0) / R, a), max(u - B - R * a, 0)
        x, z = min(u, B) + (R - h) * sin(t) + v * cos(t), R - (R - h) * cos(t) + v * sin(t)
        for y in range(step // 2, 30000, step):
            name = "flange" if v else "bend" if t else "base"
            yield f"{x:.0f},{y},{z:.0f},{-side * sin(t):.6f},0,{side * cos(t):.6f},{name},{tol}\n"
head = ["x_um,y_um,z_um,nx,ny,nz,region,tolerance_um\n"]
open("d.csv", "w").writelines(head + [r for s in (1, -1)[:int(sides)] for r in part(radians(A), 500, s)])
open("s.csv", "w").writelines(head + list(part(radians(A + S), 400, 1)))
```

### Bug 2: a wide `--spacing` takes a hundred times as long
    sh samples/bracket.sh 117 40 bad solid
    scanfit drawing.csv scan.csv --mount base --mount tab --spacing 5000

- **Right:** a few seconds. It takes about 1 s without the option, which README.md recommends for a
  drawing with a coarse patch, with no word of a cost.
- **Got:** 85 s on four cores, or 14 s with 1000 and 34 s with 2000. With a real patch of that step
  in the base, 20 mm square, it took 98 s.

### For the owner to decide
Each follows from README.md or NOTES.md, but could hurt an inspector. I saw them all. The reference
step was 1000, or 500 for `L.py`.

Bad or unmeasured parts that pass:
1. Without `--max-gap`, the sample passes with 28 of its flange's 30 mm missing. The report doesn't
   say that missing metal wasn't looked for.
2. With both sides drawn, a flange that's a whole sheet (1000) low passes at ±200. Where a tolerance
   is half the sheet or more, no point inside the sheet can fail, so
   `L.py 30000 40000 600 90 1 300 2` passes, and fails with one side drawn.
3. A channel 9 mm wide, drawn on the outside only, passes `--max-gap 1000` with an extra 14 mm hole.
4. An unpunched 4 mm hole passes, and so does a flange that's 1.4 mm too long.
5. With cut edges drawn, a burr 600 high along 30 mm of a plate's edge passes at ±100.
6. A flange whose only scanned point is repeated ten times is measured, and passes.
7. With one end of a bracket hidden, a stray 7 mm beyond the other end passes.

Reports that mislead:

8. Thirteen dust points push the sample's sprung flange, of 1,142 points, into the "more" row, along
   with one of the strays. `--min-area-points` doesn't help. See the open questions in NOTES.md.
9. A sprung flange slides a part that's free to slide, so a perfect mounting surface fails:
   `L.py 30000 40000 1200 90 -3 100 1` lists flaws of up to +443.9 on the base. With
   `30000 40000 1200 90 -5 100 2`, "the fit didn't settle", and no region is judged.

## 2027-01-08, a second look, of 6e40e1e
I tried other shapes and mounts: hems, joggles, crowned bases, discs and cups with bolt holes, three
small pads, and a bend or the walls of holes as the mount. I also tried drawings that are scattered,
in lines, doubled, noisy in direction, in a car's coordinates or split into over 1,000 regions, and
line scans. Those were all handled properly. The bugs came from about 900 generated brackets, which
went wrong mostly at bends of 45° or less, and from the wrong scan file.

Bugs 1 to 3 use `L.py`, above, whose scan has no noise and already lies where it belongs. The base
is fully scanned in each.

### Bug 1: at a shallow bend, the scan is put on the wrong side of the sheet, and a bump passes
This is 800 µm sheet with a 20° bend, drawn on both sides, with ±200 everywhere. Its top is scanned,
and is perfect but for a bump in the base that's 700 high and 3 mm across.

    python3 L.py 40000 20000 800 20 0 200 2
    awk -F, -v OFS=, 'NR > 1 && ($1-20000)^2 + ($2-15000)^2 < 1500^2 { $3 += 700 } 1' s.csv > bump.csv
    scanfit d.csv bump.csv --mount base

- **Right:** the base fails with a high area of about +700, by rule 5. It does, at +698.8, with a
  30° bend, with one side drawn, or with the base's underside in another region.
- **Got:** `Part: pass`, and exit 0, also with `--max-gap 1600`. The base is reported at z = -399,
  which is the underside, and the bump reads -99.4. With -300 in place of 700, the dent is listed as
  `high`, at +298.8.

README.md warns of this only where a scan fits two places equally well, as a flat plate's does.
This part is bent, and its bend reads +10.6 on the wrong side, against -0.5 on the right one. I saw
the wrong side chosen at 10° to 20°, in sheets of 800 to 6000, though not every time. In sheets of
3200 and over, it also made some good parts fail at ±50.

### Bug 2: good parts with a shallow bend don't pass
Rule 7 says that each of these passes. The first has a 30° bend, and is bowed by ±150 across its
width, where ±500 is allowed. That's well under half its 800 µm sheet.

    python3 L.py 20000 100000 800 30 0 500 2
    awk -F, -v OFS=, 'NR > 1 { h = 150 * cos($2 / 4775); $1 += h * $4; $3 += h * $6 } 1' s.csv > bowed.csv
    scanfit d.csv bowed.csv --mount base

- **Right:** pass, with readings of about ±150, as it gets with one side drawn.
- **Got:** `Part: FAIL`, with no doubt about the alignment. The flange reads +672.1, and 150 points
  have "no surface under" them. At 45°, `10000 60000 1200 45 0 500 2` with a bow of 200 gets dents
  of -598.4 that aren't there.

The second is a perfect part with a 5° bend, and goes wrong with one side drawn or both.

    python3 L.py 10000 120000 1200 5 0 200 1
    scanfit d.csv s.csv --mount base

- **Right:** pass. Every reading in the report is within ±1.0.
- **Got:** `Part: UNALIGNED`, as "the fit didn't settle", and exit 1.

### Bug 3: a sprung flange at a shallow bend swings the part around on its base
Only one side is drawn here, so this isn't the first review's bug 1. It's akin to that review's
item 9, but the part is turned, and is moved far off its outline. The base is perfect, and the
flange is bent to 17° instead of 20°.

    python3 L.py 10000 60000 1200 20 -3 200 1
    scanfit d.csv s.csv --mount base

- **Right:** the scan isn't turned, the base passes, and the flange is low by about 3100 at its tip.
  NOTES.md says that a free part is put "where its holes and outline agree with the drawing's".
- **Got:** the scan "was turned by 39.01°", with no doubt about the alignment. The base fails at
  +20329.7, and the flange reads -14844.5 to +19964.8. The part rightly fails, but the report doesn't
  show what's wrong with it. `20000 40000 1200 15 -3 500 1` is turned by 4.34°, and its base fails
  at +6106.1.

### Bug 4: the wrong part's scan takes a minute and a half
    sh samples/hat.sh 1500 50 && mv scan.csv hat.csv
    sh samples/bracket.sh 117 40 good solid
    scanfit drawing.csv hat.csv --mount base --mount tab

- **Right:** UNALIGNED in a few seconds. The bracket's own scan is as large, and takes 1 s.
- **Got:** UNALIGNED after 87 s on four cores. The bracket's own scan takes 47 s if a million rows
  of `0,0,0` are added, as some scanners write where they saw nothing.

### For the owner to decide
README.md says that more than five strays can upset the alignment. With 5,000 rows of `0,0,0` added
to the scan from `sh samples/bracket.sh 1000 700 good`, the part slides 8.6 mm, and its good base,
wall and tab all fail. The report doesn't doubt the alignment. With 100 such rows, only the region
that they fall in fails.
