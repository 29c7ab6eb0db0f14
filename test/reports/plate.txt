Part: pass
The scan was turned by 11.61° and shifted to fit the mounting surfaces.
They hold 3 of its 6 motions. The best fit of the whole part set the rest.

Lengths are in µm. High is outside the drawing's surface, and low is inside it.
Region        Verdict   Points  Tolerance  Lowest  At                  Highest  At
face (mount)  pass     1004342      ±50.0   -18.0  (3444, 11877, -18)    +18.0  (5538, 785, 18)
