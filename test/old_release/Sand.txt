DRAFT SURVEY
Ship      Barge 7
Cargo     Sand
Revision  26
Length    80.0000 m between perpendiculars
Marks     1.5000, 0.0000 and -2.0000 m aft of their perpendiculars
Tables    for water of 1.0250 t/m3

DRAFTS (m)                             Before     After
  Forward, port                        0.9000    3.9000
  Forward, starboard                   0.8000    3.9000
  Forward, mean                        0.8500    3.9000
  Forward, to the perpendicular       -0.0196    0.0000
  Forward, corrected                   0.8304    3.9000
  Midships, port                       1.5000    3.9000
  Midships, starboard                  1.7000    3.9000
  Midships, mean                       1.6000    3.9000
  Midships, to the perpendicular       0.0000    0.0000
  Midships, corrected                  1.6000    3.9000
  Aft, port                            1.9000    3.9000
  Aft, starboard                       1.8000    3.9000
  Aft, mean                            1.8500    3.9000
  Aft, to the perpendicular            0.0261    0.0000
  Aft, corrected                       1.8761    3.9000
  Trim by the stern                    1.0457    0.0000
  Mean draft, (F + 6M + A) / 8         1.5383    3.9000

HYDROSTATICS                           Before     After
  TPC (t/cm)                            9.604     9.840
  LCF (m aft of midships)             -0.1404    0.4500
  Lower draft for MTC (m)              1.0383    3.4000
  MTC there (t m/cm)                   58.942    63.075
  MTC a metre deeper (t m/cm)          60.692    64.825
  TPC at midships, port (t/cm)          9.600     9.840
  TPC at midships, starboard (t/cm)     9.620     9.840
  Water density (t/m3)                 1.0185    1.0185

TANKS                                  Before     After
  Forepeak, level (m)                  2.5000    0.0000
  Forepeak, volume (m3)               112.500     0.000
  Forepeak, density (t/m3)             1.0200     empty

WEIGHTS (t)                            Before     After
+ Displacement at the mean draft     1457.151  3748.000
+ First trim correction                -1.763     0.000
+ Second trim correction                1.196     0.000
+ List correction                       0.024     0.000
+ Density correction                   -9.237   -23.768
= Displacement                       1447.371  3724.232
- Forepeak                            114.750     0.000
= Net weight                         1332.621  3724.232

CARGO (t)
+ Net weight after loading   3724.232
- Net weight before loading  1332.621
= Cargo                      2391.611

DOUBTS THAT REMAINED AFTER REPEATS
  Before loading: The ship lists by more than half a degree.
  Before loading: The trim is more than 1% of the ship's length.
  Before loading: The midships draft is out of line with the ends by more than 0.1% of the ship's length.
  Before loading: The forward marks disagree with the midships marks about the list.
  Before loading: The aft marks disagree with the midships marks about the list.

ANSWERS
Surveyor  sam   has not answered
Officer   olga  disputed 2391.611 t at 2027-01-07T20:37:51.091Z: She sat badly.
