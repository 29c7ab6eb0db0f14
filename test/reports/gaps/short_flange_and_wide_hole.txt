Part: INCOMPLETE
The scan was turned by 180.00° and shifted to fit the mounting surfaces.

Lengths are in µm. High is outside the drawing's surface, and low is inside it.
Region        Verdict     Points  Tolerance  Lowest  At                   Highest  At
base (mount)  INCOMPLETE     178      ±50.0   -20.0  (0, 0, -20)            +30.0  (0, 1000, 30)
bends         pass           104     ±300.0   -20.0  (19242, 0, 177)        +30.0  (19227, 1000, 225)
wall (mount)  pass            91     ±100.0   -20.0  (22020, 0, 4000)       +30.0  (21970, 1000, 4000)
flange        INCOMPLETE      65     ±200.0   -20.0  (26000, 0, 13980)      +30.0  (26000, 1000, 14030)
tab (mount)   pass            15      ±50.0   -20.0  (2000, -4020, 5000)    +30.0  (3000, -3970, 5000)

Gaps in the scan:
Region  Limit  Widest  At
base     1200    3000  (8000, 6000, 0)
bends    1200       0  (19236, 0, 196)
wall     1200       0  (22000, 0, 4000)
flange   1200    4000  (34000, 0, 14000)
tab      1200       0  (2000, -4000, 4000)

Areas where metal is missing or wasn't scanned:
Region  Area  Points  Across  Widest  At
base    bare      36    8485    3000  (8000, 6000, 0)
flange  bare      39   12166    4000  (34000, 0, 14000)
