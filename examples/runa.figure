# A person in a poncho, 34 cm tall, who faces right. Lengths are in millimeters.
bar height 560 travel -260 260 speed 400 step 0.1

joint head           at    2 312 mass 16
joint neck           at    0 272 mass 12
joint back_shoulder  at  -34 262 mass 12
joint front_shoulder at   34 262 mass 12
joint back_elbow     at  -48 210 mass 6
joint front_elbow    at   48 210 mass 6
joint back_hand      at  -62 160 mass 8
joint front_hand     at   62 160 mass 8
joint back_hip       at  -18 156 mass 16
joint front_hip      at   18 156 mass 16
joint back_knee      at   -8  82 mass 8
joint front_knee     at   28  82 mass 8
joint back_foot      at  -12   8 mass 10
joint front_foot     at   24   8 mass 10

# Triangles make the trunk rigid.
bone back_shoulder front_shoulder
bone back_hip front_hip
bone back_shoulder back_hip
bone front_shoulder front_hip
bone back_shoulder front_hip
bone front_shoulder back_hip
bone neck back_shoulder
bone neck front_shoulder
bone neck back_hip
bone neck front_hip

bone head neck
bone back_shoulder back_elbow
bone front_shoulder front_elbow
bone back_hip back_knee
bone front_hip front_knee
bone back_elbow back_hand
bone front_elbow front_hand
bone back_knee back_foot
bone front_knee front_foot

string crown          to head           hook    2 length 100 450 speed 500 step 0.1
string back_shoulder  to back_shoulder  hook  -60 length 100 500 speed 500 step 0.1
string front_shoulder to front_shoulder hook   60 length 100 500 speed 500 step 0.1
string back_hand      to back_hand      hook -130 length 100 600 speed 700 step 0.1
string front_hand     to front_hand     hook  130 length 100 600 speed 700 step 0.1
string back_knee      to back_knee      hook   70 length 200 650 speed 500 step 0.1
string front_knee     to front_knee     hook  105 length 200 650 speed 500 step 0.1
