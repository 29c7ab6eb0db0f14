Part: FAIL
The scan was turned by 180.00° and shifted to fit the mounting surfaces.

Lengths are in µm. High is outside the drawing's surface, and low is inside it.
Region        Verdict  Points  Tolerance  Lowest  At                    Highest  At
base (mount)  pass        238      ±50.0   -20.0  (0, 0, -20)             +30.0  (0, 1000, 30)
bends         pass        104     ±300.0   -20.0  (19242, 0, 177)         +30.0  (19227, 1000, 225)
wall (mount)  pass         91     ±100.0   -20.0  (22020, 0, 4000)        +30.0  (21970, 1000, 4000)
flange        FAIL        351     ±200.0  -300.0  (28000, 1000, 13700)   +260.0  (35000, 1000, 14260)
tab (mount)   pass         15      ±50.0   -20.0  (2000, -4020, 5000)     +30.0  (3000, -3970, 5000)

Areas out of tolerance:
Region  Area  Points  Across    Peak  At
flange  low        4    3000  -300.0  (28000, 1000, 13700)
flange  high       3    2000  +260.0  (35000, 1000, 14260)
flange  high       2    1000  +215.0  (42000, 1000, 14215)
flange  low        1       0  -208.0  (49000, 9000, 13792)
flange  high       1       0  +204.0  (28000, 11000, 14204)
