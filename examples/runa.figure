# A person in a poncho, 34 cm tall, who faces right. Lengths are in millimeters.
bar height 560 travel -260 260 speed 400 step 0.1

joint head           at    2 312 mass 16
joint neck           at    0 272 mass 12
joint back_shoulder  at  -34 262 mass 12
joint front_shoulder at   34 262 mass 12
joint back_elbow     at  -48 210 mass 6
joint front_elbow    at   48 210 mass 6
joint back_hand      at  -62 160 mass 8
joint front_hand     at   62 160 mass 8
joint back_hip       at  -18 156 mass 16
joint front_hip      at   18 156 mass 16
joint back_knee      at   -8  82 mass 8
joint front_knee     at   28  82 mass 8
joint back_foot      at  -12   8 mass 10
joint front_foot     at   24   8 mass 10

# Triangles make the trunk rigid.
bone back_shoulder front_shoulder
bone back_hip front_hip
bone back_shoulder back_hip
bone front_shoulder front_hip
bone back_shoulder front_hip
bone front_shoulder back_hip
bone neck back_shoulder
bone neck front_shoulder
bone neck back_hip
bone neck front_hip

bone head neck
bone back_shoulder back_elbow
bone front_shoulder front_elbow
bone back_hip back_knee
bone front_hip front_knee
bone back_elbow back_hand
bone front_elbow front_hand
bone back_knee back_foot
bone front_knee front_foot

string crown          to head           hook    2 length 100 450 speed 500 step 0.1
string back_shoulder  to back_shoulder  hook  -60 length 100 500 speed 500 step 0.1
string front_shoulder to front_shoulder hook   60 length 100 500 speed 500 step 0.1
string back_hand      to back_hand      hook -130 length 100 600 speed 700 step 0.1
string front_hand     to front_hand     hook  130 length 100 600 speed 700 step 0.1
string back_knee      to back_knee      hook   70 length 200 650 speed 500 step 0.1
string front_knee     to front_knee     hook  105 length 200 650 speed 500 step 0.1

# Later paint covers earlier paint.
paint 2b3a67 width 20 over back_hip back_knee
paint 2b3a67 width 16 over back_knee back_foot
paint 5b3a21 width 19 over back_foot
paint 3d5294 width 20 over front_hip front_knee
paint 3d5294 width 16 over front_knee front_foot
paint 7a4f2c width 19 over front_foot
paint f2e6cf width 16 over back_shoulder back_elbow
paint f2e6cf width 13 over back_elbow back_hand
paint f2e6cf width 16 over front_shoulder front_elbow
paint f2e6cf width 13 over front_elbow front_hand
paint b9784a width 17 over back_hand
paint b9784a width 17 over front_hand
paint b9784a width 16 over neck head
paint c0392b width 20 over back_shoulder neck front_shoulder front_hip back_hip
paint f1b434 width 7 over back_shoulder back_hip
paint f1b434 width 7 over front_shoulder front_hip
paint 1f8a70 width 9 over back_hip front_hip
paint 2a1a12 width 56 over head
paint c98a5b width 46 over head
