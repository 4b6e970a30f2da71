DRAFT SURVEY
Ship      Barge 7
Cargo     Gravel
Revision  19
Length    80.0000 m between perpendiculars
Marks     1.5000, 0.0000 and -2.0000 m aft of their perpendiculars
Tables    for water of 1.0250 t/m3

DRAFTS (m)                             Before     After
  Forward, port                        1.2000    3.9000
  Forward, starboard                   1.2000    3.9000
  Forward, mean                        1.2000    3.9000
  Forward, to the perpendicular        0.0000    0.0000
  Forward, corrected                   1.2000    3.9000
  Midships, port                       1.2000    4.0000
  Midships, starboard                  1.2000    3.9000
  Midships, mean                       1.2000    3.9500
  Midships, to the perpendicular       0.0000    0.0000
  Midships, corrected                  1.2000    3.9500
  Aft, port                            1.2000    3.9000
  Aft, starboard                       1.2000    3.9000
  Aft, mean                            1.2000    3.9000
  Aft, to the perpendicular            0.0000    0.0000
  Aft, corrected                       1.2000    3.9000
  Trim by the stern                    0.0000    0.0000
  Mean draft, (F + 6M + A) / 8         1.2000    3.9375

HYDROSTATICS                           Before     After
  TPC (t/cm)                            9.570     9.844
  LCF (m aft of midships)             -0.2250    0.4594
  Lower draft for MTC (m)              0.7000    3.4375
  MTC there (t m/cm)                   58.350    63.141
  MTC a metre deeper (t m/cm)          60.100    64.891
  TPC at midships, port (t/cm)          9.570     9.850
  TPC at midships, starboard (t/cm)     9.570     9.840
  Water density (t/m3)                 1.0185    1.0185

TANKS                                  Before     After
  Forepeak, level (m)                  2.5000    0.0000
  Forepeak, volume (m3)               112.500     0.000
  Forepeak, density (t/m3)             1.0200     empty

WEIGHTS (t)                            Before     After
+ Displacement at the mean draft     1129.000  3784.375
+ First trim correction                 0.000     0.000
+ Second trim correction                0.000     0.000
+ List correction                       0.000     0.006
+ Density correction                   -7.160   -23.999
= Displacement                       1121.840  3760.382
- Forepeak                            114.750     0.000
= Net weight                         1007.090  3760.382

CARGO (t)
+ Net weight after loading   3760.382
- Net weight before loading  1007.090
= Cargo                      2753.292

ANSWERS
Surveyor  sam   confirmed 2753.292 t at 2027-01-08T00:46:12.919Z
Officer   olga  confirmed 2753.292 t at 2027-01-08T00:46:12.922Z
