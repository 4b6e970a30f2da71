DRAFT SURVEY
Ship      Barge 7
Cargo     Slate
Revision  19
Length    80.0000 m between perpendiculars
Marks     1.5000, 0.0000 and -2.0000 m aft of their perpendiculars
Tables    for water of 1.0250 t/m3

DRAFTS (m)                               Before     After
  Forward, port                          1.2000    3.9000
  Forward, starboard                     1.2000    3.9000
  Forward, mean                          1.2000    3.9000
  Forward, to the perpendicular          0.0000    0.0000
  Forward, corrected                     1.2000    3.9000
  Midships, port                         1.2000    3.9000
  Midships, starboard                    1.2000    3.9000
  Midships, mean                         1.2000    3.9000
  Midships, to the perpendicular         0.0000    0.0000
  Midships, corrected                    1.2000    3.9000
  Aft, port                              1.2000    3.9000
  Aft, starboard                         1.2000    3.9000
  Aft, mean                              1.2000    3.9000
  Aft, to the perpendicular              0.0000    0.0000
  Aft, corrected                         1.2000    3.9000
  Trim by the stern                      0.0000    0.0000
  Mean draft, (F + 6M + A) / 8           1.2000    3.9000

HYDROSTATICS                             Before     After
  TPC (t/cm)                              9.570     9.840
  LCF (m aft of midships)               -0.2250    0.4500
  Lower draft for MTC (m)                0.7000    3.4000
  MTC there (t m/cm)                     58.350    63.075
  MTC a metre deeper (t m/cm)            60.100    64.825
  TPC at midships, port (t/cm)            9.570     9.840
  TPC at midships, starboard (t/cm)       9.570     9.840
  Water density (t/m3)                   1.0185    1.0185

TANKS                                    Before     After
  Forepeak, level (m)                    2.5000    0.0000
  Forepeak, volume (m3)               11250.000     0.000
  Forepeak, density (t/m3)               1.0200     empty

WEIGHTS (t)                              Before     After
+ Displacement at the mean draft       1129.000  3748.000
+ First trim correction                   0.000     0.000
+ Second trim correction                  0.000     0.000
+ List correction                         0.000     0.000
+ Density correction                     -7.160   -23.768
= Displacement                         1121.840  3724.232
- Forepeak                            11475.000     0.000
= Net weight                         -10353.160  3724.232

CARGO (t)
+ Net weight after loading     3724.232
- Net weight before loading  -10353.160
= Cargo                       14077.392

ANSWERS
Surveyor  sam   confirmed 14077.392 t at 2027-01-07T20:37:51.098Z
Officer   olga  confirmed 14077.392 t at 2027-01-07T20:37:51.098Z
