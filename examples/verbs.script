# Five Quechua verbs for runa.figure. A tick is a hundredth of a second.

pose back_step
  put head at 2 312
  put back_knee at 42 112
  put back_foot at 38 38
  put front_foot at 24 8
  put front_hand at 88 185

pose front_step
  put head at 2 312
  put front_knee at 78 112
  put front_foot at 74 38
  put back_foot at -12 8
  put back_hand at -88 185

pose hand_high
  put head at 2 312
  put back_hip at -18 156
  put front_hand at 112 325

pose hand_low
  put head at 2 312
  put back_hip at -18 156
  put front_hand at 106 275

pose crouch
  put head at 2 270
  put back_knee at 36 62
  put front_knee at 72 62

pose leap
  put head at 2 385
  put back_hand at -116 390
  put front_hand at 116 390
  put back_knee at 44 190
  put front_knee at 80 190

pose sway_back
  put head at -14 312
  put back_hand at -112 250
  put front_hand at 100 345
  put front_knee at 82 128

pose sway_front
  put head at 14 312
  put back_hand at -100 345
  put front_hand at 112 250
  put back_knee at 46 120

pose seated
  put head at 2 238
  put back_shoulder at -34 188
  put front_shoulder at 34 188
  put back_hand at -62 90
  put front_hand at 76 100
  put back_knee at 56 78
  put front_knee at 92 78
  put back_foot at 56 4
  put front_foot at 92 4

at 20 strike rest until 40

at 50 say napaykuy to greet
at 100 strike hand_high
at 130 strike hand_low
at 160 strike hand_high
at 190 strike hand_low
at 250 strike rest until 270

at 290 say puriy to walk
at 330 strike back_step shift 25 0
at 380 strike front_step shift 65 0
at 430 strike back_step shift 105 0
at 480 strike front_step shift 145 0
at 540 strike rest until 570 shift 170 0

at 600 say phinkiy to jump
at 625 strike crouch shift 165 0
at 675 strike leap shift 110 0
at 725 strike crouch shift 55 0
at 770 strike rest until 790 shift 50 0

at 820 say tusuy to dance
at 860 strike sway_back shift 0 0
at 920 strike sway_front shift -20 0
at 980 strike sway_back shift -80 0
at 1040 strike sway_front shift -100 0
at 1110 strike rest until 1130 shift -130 0

at 1160 say tiyay to sit
at 1250 strike seated until 1320 shift -130 0
