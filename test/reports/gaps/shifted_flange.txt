Part: pass
The scan was turned by 90.00° and shifted to fit the mounting surfaces.

Lengths are in µm. High is outside the drawing's surface, and low is inside it.
Region        Verdict  Points  Tolerance  Lowest  At                   Highest  At
base (mount)  pass        238      ±50.0   -20.0  (0, 0, -20)            +30.0  (0, 1000, 30)
bends         pass        104     ±300.0   -20.0  (19242, 0, 177)        +30.0  (19227, 1000, 225)
wall (mount)  pass         91     ±100.0   -20.0  (22020, 0, 4000)       +30.0  (21970, 1000, 4000)
flange        pass        117     ±200.0  +130.0  (26300, 400, 14130)   +180.0  (26300, 1400, 14180)
tab (mount)   pass         15      ±50.0   -20.0  (2000, -4020, 5000)    +30.0  (3000, -3970, 5000)

Gaps in the scan:
Region  Limit  Widest  At
base      500       0  (0, 0, 0)
bends     500       0  (19236, 0, 196)
wall      500       0  (22000, 0, 4000)
flange    500     500  (26000, 0, 14000)
tab       500       0  (2000, -4000, 4000)
