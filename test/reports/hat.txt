Part: pass
The scan was turned by 11.52° and shifted to fit the mounting surfaces.
They hold 3 of its 6 motions. The best fit of the whole part set the rest.

Lengths are in µm. High is outside the drawing's surface, and low is inside it.
Region         Verdict  Points  Tolerance  Lowest  At                     Highest  At
flat1 (mount)  pass       6309     ±200.0   -16.9  (21250, 28602, -17)      +17.3  (14750, 12103, 17)
bends          pass       6917     ±300.0   -16.6  (41269, 18103, 40721)    +17.4  (41604, 22103, 41663)
flat2          pass       6432     ±200.0   -16.6  (41017, 3603, 30250)     +17.0  (40983, 24602, 13750)
flat3          pass       7584     ±200.0   -16.5  (59750, 46602, 44984)    +17.5  (50750, 34603, 45017)
flat4          pass       7290     ±200.0   -16.6  (91983, 21103, 7251)     +16.8  (92017, 22602, 38251)
flat5          pass       7008     ±200.0   -17.2  (102750, 8102, -4017)    +18.1  (125250, 22102, -3982)
