# The five verbs of verbs.script, as clips that can be played in any order. Each begins at home,
# and its ticks count from 0.

pose back_step
  put head at 2 312
  put back_knee at 42 112
  put back_foot at 38 38
  put front_foot at 24 8
  put front_hand at 88 185

pose front_step
  put head at 2 312
  put front_knee at 78 112
  put front_foot at 74 38
  put back_foot at -12 8
  put back_hand at -88 185

pose hand_high
  put head at 2 312
  put back_hip at -18 156
  put front_hand at 112 325

pose hand_low
  put head at 2 312
  put back_hip at -18 156
  put front_hand at 106 275

pose crouch
  put head at 2 270
  put back_knee at 36 62
  put front_knee at 72 62

pose leap
  put head at 2 385
  put back_hand at -116 390
  put front_hand at 116 390
  put back_knee at 44 190
  put front_knee at 80 190

pose sway_back
  put head at -14 312
  put back_hand at -112 250
  put front_hand at 100 345
  put front_knee at 82 128

pose sway_front
  put head at 14 312
  put back_hand at -100 345
  put front_hand at 112 250
  put back_knee at 46 120

pose seated
  put head at 2 238
  put back_shoulder at -34 188
  put front_shoulder at 34 188
  put back_hand at -62 90
  put front_hand at 76 100
  put back_knee at 56 78
  put front_knee at 92 78
  put back_foot at 56 4
  put front_foot at 92 4

clip napaykuy
at 10 say napaykuy to greet
at 60 strike hand_high
at 90 strike hand_low
at 120 strike hand_high
at 150 strike hand_low
at 210 strike rest until 230

clip puriy
at 10 say puriy to walk
at 50 strike back_step shift 25 0
at 100 strike front_step shift 65 0
at 150 strike back_step shift 105 0
at 200 strike front_step shift 145 0
at 260 strike rest until 290 shift 170 0

clip phinkiy
at 10 say phinkiy to jump
at 35 strike crouch shift -5 0
at 85 strike leap shift -60 0
at 135 strike crouch shift -115 0
at 180 strike rest until 200 shift -120 0

clip tusuy
at 10 say tusuy to dance
at 50 strike sway_back shift -50 0
at 110 strike sway_front shift -70 0
at 170 strike sway_back shift -130 0
at 230 strike sway_front shift -150 0
at 300 strike rest until 320 shift -180 0

clip tiyay
at 10 say tiyay to sit
at 100 strike seated until 170
