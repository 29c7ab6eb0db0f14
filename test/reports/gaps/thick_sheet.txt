Part: INCOMPLETE
The scan was turned by 90.00° and shifted to fit the mounting surfaces.

Lengths are in µm. High is outside the drawing's surface, and low is inside it.
Region        Verdict     Points  Tolerance  Lowest  At                   Highest  At
base (mount)  pass           237      ±50.0   -20.0  (0, 0, -20)            +30.0  (0, 1000, 30)
bends         pass           103     ±300.0   -20.0  (19242, 0, 177)        +30.0  (19227, 1000, 225)
wall (mount)  pass            90     ±100.0   -20.0  (22020, 0, 4000)       +30.0  (21970, 1000, 4000)
flange        INCOMPLETE      78     ±200.0   -20.0  (29000, 0, 16980)      +30.0  (29000, 1000, 17030)
tab (mount)   pass            14      ±50.0   -20.0  (2000, -4020, 5000)    +30.0  (3000, -3970, 5000)

Gaps in the scan:
Region  Limit  Widest  At
base     1000    1000  (3000, 10000, 0)
bends    1000    1000  (19236, 10000, 196)
wall     1000    1000  (22000, 10000, 7000)
flange   1000    3000  (37000, 0, 17000)
tab      1000    1000  (6000, -4000, 6000)

Areas where metal is missing or wasn't scanned:
Region  Area  Points  Across  Widest  At
flange  bare      52   12410    3000  (37000, 0, 17000)
