Part: UNALIGNED
The scan isn't aligned, so don't rely on the figures below: a mounting surface has too few points.
A region needs 16 points to be measured.

Lengths are in µm. High is outside the drawing's surface, and low is inside it.
Region        Verdict     Points  Tolerance  Lowest  At                    Highest  At
base (mount)  UNALIGNED      238      ±50.0   -20.0  (0, 0, -20)             +30.0  (0, 1000, 30)
bends         UNALIGNED      104     ±300.0   -20.0  (19242, 0, 177)         +30.0  (19227, 1000, 225)
wall (mount)  UNALIGNED       91     ±100.0   -20.0  (22020, 0, 4000)        +30.0  (21970, 1000, 4000)
flange        UNALIGNED      351     ±200.0  -350.0  (33000, 7000, 13650)    +30.0  (26000, 1000, 14030)
tab (mount)   UNMEASURED      15      ±50.0   -20.0  (2000, -4020, 5000)     +30.0  (3000, -3970, 5000)
