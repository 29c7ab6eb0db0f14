# Reviews

## 2027-01-08, of e807533
I tried odd numbers, names, line ends and options, empty, doubled, swapped and piped files, a full
disk, coordinates at the limit, scans in millimeters or with the table left in, and
`--min-area-points` from 1 to 9999. Those were all handled properly. None of 500 generated good
brackets failed, in any pose, scanned fully, unevenly or in part. Several hundred flawed ones
(sprung, dented, twisted, too long, mirrored or unpunched) led to the first bug.

### Bug 1: a sprung flange tilts the fit, and the part can pass
With `L.py` below, this is an L bracket of 800 µm sheet, drawn on both sides, with ±200 everywhere.
Its base is exactly flat, and its 40 mm flange is 3° open, so the tip is over 2000 µm out. The scan
has no noise, and its base already lies on the drawing's. A clamp hides a strip of the base.

    python3 L.py 20000 40000 800 90 -3 200 2
    awk -F, 'NR == 1 || $1 <= 5000 || $1 >= 14000' s.csv > clamped.csv
    scanfit d.csv clamped.csv --mount base

- **Right:** the scan isn't turned, and the flange and the part fail. Rule 5 says that "a bent
  flange can't hide by tilting the fit". With one side drawn (a last argument of 1), the flange
  fails at -1096.9 to +1033.9.
- **Got:** `Part: pass`, and exit 0. The scan "was turned by 3.03°", and the flange reads -13.9 to
  +8.4. It also passes with `--max-gap 1600` if that strip is left out of the drawing too, so that
  the base is two seats.

With the base fully scanned (s.csv), the wrong surface is blamed, or the part still passes:

| Arguments of `L.py` | Turned by | The flat base | The sprung flange | Part |
|-|-|-|-|-|
| `20000 40000 800 90 -3 200 2` | 3.44° | FAIL, -399.9 | pass | FAIL |
| `30000 40000 1200 90 -3 100 2` | 3.30° | FAIL, -588.5 | FAIL, but reads only -106.7 | FAIL |
| `15000 40000 600 90 4 300 2` | 3.49° | pass | pass | pass |

README.md's limit on points deeper than half the sheet doesn't cover this: the base has none.

```python
# L.py BASE FLANGE SHEET BEND SPRUNG TOLERANCE SIDES: writes d.csv and s.csv
import sys
from math import sin, cos, radians
B, F, T, A, S, tol, sides = map(float, sys.argv[1:])
def part(a, step, side):
    h, R = side * T / 2, 2000
    for u in range(step // 2, int(B + R * a + F), step):
        t, v = min(max(u - B, 0) / R, a), max(u - B - R * a, 0)
        x, z = min(u, B) + (R - h) * sin(t) + v * cos(t), R - (R - h) * cos(t) + v * sin(t)
        for y in range(step // 2, 30000, step):
            name = "flange" if v else "bend" if t else "base"
            yield f"{x:.0f},{y},{z:.0f},{-side * sin(t):.6f},0,{side * cos(t):.6f},{name},{tol}\n"
head = ["x_um,y_um,z_um,nx,ny,nz,region,tolerance_um\n"]
open("d.csv", "w").writelines(head + [r for s in (1, -1)[:int(sides)] for r in part(radians(A), 500, s)])
open("s.csv", "w").writelines(head + list(part(radians(A + S), 400, 1)))
```

### Bug 2: a wide `--spacing` takes a hundred times as long
    sh samples/bracket.sh 117 40 bad solid
    scanfit drawing.csv scan.csv --mount base --mount tab --spacing 5000

- **Right:** a few seconds. It takes about 1 s without the option, which README.md recommends for a
  drawing with a coarse patch, with no word of a cost.
- **Got:** 85 s on four cores, or 14 s with 1000 and 34 s with 2000. With a real patch of that step
  in the base, 20 mm square, it took 98 s.

### For the owner to decide
Each follows from README.md or NOTES.md, but could hurt an inspector. I saw them all. The reference
step was 1000, or 500 for `L.py`.

Bad or unmeasured parts that pass:
1. Without `--max-gap`, the sample passes with 28 of its flange's 30 mm missing. The report doesn't
   say that missing metal wasn't looked for.
2. With both sides drawn, a flange that's a whole sheet (1000) low passes at ±200. Where a tolerance
   is half the sheet or more, no point inside the sheet can fail, so
   `L.py 30000 40000 600 90 1 300 2` passes, and fails with one side drawn.
3. A channel 9 mm wide, drawn on the outside only, passes `--max-gap 1000` with an extra 14 mm hole.
4. An unpunched 4 mm hole passes, and so does a flange that's 1.4 mm too long.
5. With cut edges drawn, a burr 600 high along 30 mm of a plate's edge passes at ±100.
6. A flange whose only scanned point is repeated ten times is measured, and passes.
7. With one end of a bracket hidden, a stray 7 mm beyond the other end passes.

Reports that mislead:

8. Thirteen dust points push the sample's sprung flange, of 1,142 points, into the "more" row, along
   with one of the strays. `--min-area-points` doesn't help. See the open questions in NOTES.md.
9. A sprung flange slides a part that's free to slide, so a perfect mounting surface fails:
   `L.py 30000 40000 1200 90 -3 100 1` lists flaws of up to +443.9 on the base. With
   `30000 40000 1200 90 -5 100 2`, "the fit didn't settle", and no region is judged.
