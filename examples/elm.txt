FIELD BOOK REDUCTION
  Raw file  elm.rw5
  Unit      US survey feet
  Points    9
  Loops     1 adjusted, 0 left unadjusted

LOOP 1: ADJUSTED
  Route             1 - 2 - 3 - 4 - 1
  Closed on         line 26
  Length            1655.7094 in 4 legs
  Angle error       +14.0" in 5 angles, within 44.7"
  Before balancing  0.0172 (N -0.0104, E +0.0137), 1:96,396
  Closing error     0.0336 (N -0.0210, E +0.0263), 1:49,241, within 1:10,000
  Height error      -0.0206, 1:80,428, within 1:5,000

REPEATED SIGHTINGS
  Line  From  To  Times        Angle  Spread  Distance  Spread    Rise  Spread
     8  1     2       2  260-53-37.0    6.0"  393.6920  0.0039  3.4154  0.0115

CHECK SHOTS
  Line  From  To  Observed less computed
    17  3     2   N -0.0027, E -0.0062, EL -0.0034

CORRECTIONS
  Point  Located by        Moved N  Moved E  Moved EL
  1      control
  2      traverse from 1   +0.0103  -0.0071   +0.0049
  101    side shot from 1  +0.0000  +0.0000   +0.0000
  3      traverse from 2   +0.0156  -0.0222   +0.0093
  102    side shot from 2  +0.0110  -0.0076   +0.0049
  4      traverse from 3   +0.0029  -0.0311   +0.0149
  103    side shot from 3  +0.0167  -0.0232   +0.0093
  5      traverse from 3   +0.0199  -0.0273   +0.0093
  104    side shot from 5  +0.0194  -0.0282   +0.0093
