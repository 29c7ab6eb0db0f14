Part: UNMEASURED
The scan was turned by 90.00° and shifted to fit the mounting surfaces.
A region needs 10 points to be measured.

Lengths are in µm. High is outside the drawing's surface, and low is inside it.
Region        Verdict     Points  Tolerance  Lowest  At                   Highest  At
base (mount)  pass           222      ±50.0   -20.0  (0, 0, -20)            +30.0  (0, 1000, 30)
bends         pass           104     ±300.0   -20.0  (19242, 0, 177)        +30.0  (19227, 1000, 225)
wall (mount)  pass            91     ±100.0   -20.0  (22020, 0, 4000)       +30.0  (21970, 1000, 4000)
flange        UNMEASURED       0     ±200.0
tab (mount)   pass            15      ±50.0   -20.0  (2000, -4020, 5000)    +30.0  (3000, -3970, 5000)

Gaps in the scan:
Region  Limit  Widest  At
flange   1200    9238  (34000, 0, 14000)

Areas where metal is missing or wasn't scanned:
Region  Area  Points  Across  Widest  At
flange  bare     117   14422    9238  (34000, 0, 14000)
