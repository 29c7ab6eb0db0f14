Part: FAIL
The scan was turned by 90.00° and shifted to fit the mounting surfaces.

Lengths are in µm. High is outside the drawing's surface, and low is inside it.
Region        Verdict  Points  Tolerance  Lowest  At                    Highest  At
base (mount)  pass        238      ±50.0   -20.0  (0, 0, -20)             +30.0  (0, 1000, 30)
bends         pass        104     ±300.0   -20.0  (19242, 0, 177)         +30.0  (19227, 1000, 225)
wall (mount)  pass         91     ±100.0   -20.0  (22020, 0, 4000)        +30.0  (21970, 1000, 4000)
上面板        FAIL        351     ±200.0  -350.0  (33000, 7000, 13650)    +30.0  (26000, 1000, 14030)
tab (mount)   pass         15      ±50.0   -20.0  (2000, -4020, 5000)     +30.0  (3000, -3970, 5000)

Areas out of tolerance:
Region  Area  Points  Across    Peak  At
上面板  low        2    1000  -350.0  (33000, 7000, 13650)
