Part: FAIL
The scan was turned by 11.52° and shifted to fit the mounting surfaces.
They hold 5 of its 6 motions. The best fit of the whole part set the rest.

Lengths are in µm. High is outside the drawing's surface, and low is inside it.
Region        Verdict   Points  Tolerance  Lowest  At                      Highest  At
base (mount)  pass     1804312      ±50.0   -18.2  (28224, 25260, -18)       +18.1  (43185, 32620, 18)
bends         pass      491250     ±300.0   -17.3  (-9484, 16660, 39956)     +22.4  (-4992, 22700, 35381)
wall          FAIL      936250     ±100.0  -190.7  (-5191, 29820, 20460)     +22.4  (-4978, 17860, 22860)
flange        FAIL      937500     ±200.0   -16.3  (-10016, 16340, 39984)   +337.0  (-39976, 25661, 40337)
tab (mount)   pass      225000      ±50.0   -18.0  (25304, -18, 2180)        +17.7  (21944, 18, 3460)

Areas out of tolerance:
Region  Area  Points  Across    Peak  At
wall    low    29658   11710  -190.7  (-5191, 29820, 20460)
flange  high  351616   51575  +337.0  (-39976, 25661, 40337)
flange  high       1       0  +201.5  (-27335, 31541, 40201)
flange  high       2     126  +201.4  (-27455, 38460, 40201)
flange  high       1       0  +201.0  (-27375, 45860, 40201)
