Part: FAIL
The scan was turned by 90.00° and shifted to fit the mounting surfaces.

Lengths are in µm. High is outside the drawing's surface, and low is inside it.
Region        Verdict     Points  Tolerance   Lowest  At                    Highest  At
base (mount)  pass           238      ±50.0    -20.0  (0, 0, -20)             +30.0  (0, 1000, 30)
bends         pass           104     ±300.0    -20.0  (19242, 0, 177)         +30.0  (19227, 1000, 225)
wall (mount)  INCOMPLETE      88     ±100.0    -20.0  (22020, 0, 4000)        +30.0  (21970, 1000, 4000)
flange        FAIL           109     ±200.0  -1200.0  (30000, 2000, 12800)  +6000.0  (31000, 9000, 20000)
tab (mount)   pass            15      ±50.0    -20.0  (2000, -4020, 5000)     +30.0  (3000, -3970, 5000)

Areas out of tolerance:
Region  Area  Points  Across     Peak  At
flange  high       1       0  +6000.0  (31000, 9000, 20000)
flange  low        1       0  -1200.0  (30000, 2000, 12800)

Gaps in the scan:
Region  Limit  Widest  At
base      500       0  (0, 0, 0)
bends     500       0  (19236, 0, 196)
wall      500    1000  (22000, 10000, 7000)
flange    500    2000  (31000, 9000, 14000)
tab       500       0  (2000, -4000, 4000)

Areas where metal is missing or wasn't scanned:
Region  Area  Points  Across  Widest  At
wall    bare       2    1000    1000  (22000, 10000, 7000)
wall    bare       1       0    1000  (22000, 1000, 9000)
flange  bare       9    2828    2000  (31000, 9000, 14000)
