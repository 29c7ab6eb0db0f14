Part: FAIL
The scan was turned by 90.00° and shifted to fit the mounting surfaces.

Lengths are in µm. High is outside the drawing's surface, and low is inside it.
Region        Verdict  Points  Tolerance  Lowest  At                     Highest  At
base (mount)  pass        238      ±50.0   -20.0  (0, 0, -20)              +30.0  (0, 1000, 30)
bends         pass        104     ±300.0   -20.0  (19242, 0, 177)          +30.0  (19227, 1000, 225)
wall (mount)  pass         91     ±100.0   -20.0  (22020, 0, 4000)         +30.0  (21970, 1000, 4000)
flange        FAIL        363     ±200.0  -600.0  (33000, 7000, 13400)  +13500.0  (48000, 12000, 27500)
tab (mount)   pass         15      ±50.0   -20.0  (2000, -4020, 5000)      +30.0  (3000, -3970, 5000)

Areas out of tolerance:
Region  Area  Points  Across      Peak  At
flange  high       1       0  +13500.0  (48000, 12000, 27500)
flange  high       1       0  +13000.0  (48000, 6000, 27000)
flange  high       1       0  +12500.0  (48000, 0, 26500)
flange  high       1       0  +12000.0  (42000, 12000, 26000)
flange  high       1       0  +11500.0  (42000, 6000, 25500)
flange  high       1       0  +11000.0  (42000, 0, 25000)
flange  high       1       0  +10500.0  (36000, 12000, 24500)
flange  high       1       0  +10000.0  (36000, 6000, 24000)
flange  high       1       0   +9500.0  (36000, 0, 23500)
flange  high       1       0   +9000.0  (30000, 12000, 23000)
flange  high       1       0   +8500.0  (30000, 6000, 22500)
flange  high       1       0   +8000.0  (30000, 0, 22000)
flange  low        4    3000    -600.0  (33000, 7000, 13400)
