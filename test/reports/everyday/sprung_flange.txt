Part: FAIL
The scan was turned by 180.00° and shifted to fit the mounting surfaces.
They hold 5 of its 6 motions. The best fit of the whole part set the rest.

Lengths are in µm. High is outside the drawing's surface, and low is inside it.
Region        Verdict  Points  Tolerance  Lowest  At                   Highest  At
base (mount)  pass        238      ±50.0   -20.0  (0, 0, -20)            +30.0  (0, 1000, 30)
bends         pass        104     ±300.0   -20.0  (19242, 0, 177)        +30.0  (19227, 1000, 225)
wall (mount)  pass         91     ±100.0   -20.0  (22020, 0, 4000)       +30.0  (21970, 1000, 4000)
flange        FAIL        351     ±200.0   -20.0  (26000, 0, 13980)    +1175.0  (52000, 4000, 15175)
tab           pass         15      ±50.0   -20.0  (2000, -4020, 5000)    +30.0  (3000, -3970, 5000)

Areas out of tolerance:
Region  Area  Points  Across     Peak  At
flange  high     286   24205  +1175.0  (52000, 4000, 15175)
