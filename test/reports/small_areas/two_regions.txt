Part: FAIL
The scan was turned by 180.00° and shifted to fit the mounting surfaces.

Lengths are in µm. High is outside the drawing's surface, and low is inside it.
Region        Verdict  Points  Tolerance  Lowest  At                    Highest  At
base (mount)  pass        238      ±50.0   -20.0  (0, 0, -20)             +30.0  (0, 1000, 30)
bends         FAIL        104     ±300.0  -305.0  (19330, 12000, -94)    +310.0  (19140, 5000, 491)
wall (mount)  pass         91     ±100.0   -20.0  (22020, 0, 4000)        +30.0  (21970, 1000, 4000)
flange        FAIL        351     ±200.0  -300.0  (28000, 1000, 13700)   +260.0  (35000, 1000, 14260)
tab (mount)   pass         15      ±50.0   -20.0  (2000, -4020, 5000)     +30.0  (3000, -3970, 5000)

Areas out of tolerance:
Region  Area     Points  Across    Peak  At
bends   2 small       2
flange  low           4    3000  -300.0  (28000, 1000, 13700)
flange  4 small       7
