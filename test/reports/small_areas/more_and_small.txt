Part: FAIL
The scan was turned by 90.00° and shifted to fit the mounting surfaces.

Lengths are in µm. High is outside the drawing's surface, and low is inside it.
Region        Verdict  Points  Tolerance  Lowest  At                    Highest  At
base (mount)  pass        238      ±50.0   -20.0  (0, 0, -20)             +30.0  (0, 1000, 30)
bends         pass        104     ±300.0   -20.0  (19242, 0, 177)         +30.0  (19227, 1000, 225)
wall (mount)  pass         91     ±100.0   -20.0  (22020, 0, 4000)        +30.0  (21970, 1000, 4000)
flange        FAIL        351     ±200.0  -300.0  (27000, 3000, 13700)   +400.0  (27000, 0, 14400)
tab (mount)   pass         15      ±50.0   -20.0  (2000, -4020, 5000)     +30.0  (3000, -3970, 5000)

Areas out of tolerance:
Region  Area     Points  Across    Peak  At
flange  high          2    1000  +400.0  (27000, 0, 14400)
flange  high          2    1000  +380.0  (39000, 0, 14380)
flange  high          2    1000  +370.0  (45000, 0, 14370)
flange  high          2    1000  +350.0  (27000, 8000, 14350)
flange  high          2    1000  +340.0  (33000, 8000, 14340)
flange  high          2    1000  +330.0  (39000, 8000, 14330)
flange  high          2    1000  +320.0  (45000, 8000, 14320)
flange  high          2    1000  +310.0  (51000, 8000, 14310)
flange  low           2    1000  -300.0  (27000, 3000, 13700)
flange  low           2    1000  -290.0  (33000, 3000, 13710)
flange  2 more        4
flange  3 small       3
