# Notes

## Open questions
SPEC.md is a short brief. These are the choices that the owner may want to make differently.
- **How few is "too few points"?** Fewer than 10, unless `--min-points` says otherwise. Only the
  number counts, and not how the points are spread over the region.
- **Is a tolerance the same both ways?** Yes: a tolerance of 100 allows -100 to +100 µm.
- **May a few stray points be ignored?** No. One point out of tolerance fails its region, since a
  burr or an unpunched hole looks just like a stray. So crop the table and clamps out of the scan.
- **What if the mounting surfaces leave the part free to slide or turn,** as one flat face does?
  The best fit of the whole part settles those motions alone, and the report says so.

## Rules that must always hold
1. A region never passes if any point measured on it is out of that region's own tolerance.
2. A region with too few points is marked unmeasured, and neither it nor the part can pass.
3. Alignment only turns and shifts my scan. It never stretches or mirrors it.
4. On whole-micrometer coordinates, the nearest reference point is exactly the one that a plain
   search picks. Of equally near points, that's the first in the file.
5. The mounting surfaces decide how the part sits, so a bent flange can't hide by tilting the fit.
6. Nothing passes on an alignment that didn't settle, or whose mounting surfaces weren't measured.
7. A good part passes, though it lay turned and shifted on the table.
