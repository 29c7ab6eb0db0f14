Part: FAIL
The scan was turned by 180.00° and shifted to fit the mounting surfaces.

Lengths are in µm. High is outside the drawing's surface, and low is inside it.
Region        Verdict  Points  Tolerance  Lowest  At                    Highest  At
base (mount)  pass        238      ±50.0   -20.0  (0, 0, -20)             +30.0  (0, 1000, 30)
bends         pass        104     ±300.0   -20.0  (19242, 0, 177)         +30.0  (19227, 1000, 225)
wall (mount)  pass         91     ±100.0   -20.0  (22020, 0, 4000)        +30.0  (21970, 1000, 4000)
flange        FAIL        419     ±200.0   -20.0  (26000, 0, 13980)    +30000.0  (51000, 6000, 44000)
tab (mount)   pass         15      ±50.0   -20.0  (2000, -4020, 5000)     +30.0  (3000, -3970, 5000)

Areas out of tolerance:
Region  Area     Points  Across      Peak  At
flange  high          1       0  +30000.0  (51000, 6000, 44000)
flange  high          6    2236  +20105.0  (37000, 10000, 34105)
flange  high          6    2236  +20095.0  (29000, 10000, 34095)
flange  high          6    2236  +20085.0  (45000, 1000, 34085)
flange  high          6    2236  +20075.0  (37000, 1000, 34075)
flange  high          6    2236  +20065.0  (29000, 1000, 34065)
flange  high          6    2236  +13055.0  (45000, 10000, 27055)
flange  high          6    2236  +13045.0  (37000, 10000, 27045)
flange  high          6    2236  +13035.0  (29000, 10000, 27035)
flange  high          6    2236  +13025.0  (45000, 1000, 27025)
flange  high          6    2236  +13015.0  (37000, 1000, 27015)
flange  high          1       0   +6000.0  (51000, 6000, 20000)
flange  1 more        6
flange  1 small       2
