title Both there on three

player Ana at 6,13 speed 5.5
player Ben at 14,4 speed 6
player Cal at 16,22 speed 5
defender Dev at 20,11 speed 4

# Ben has farther to go than Cal, but the same count gets them there together.
run Ben to 21,3 then 28,7 in 3
run Cal to 22,18 in 3
mark Dev on Ben
pass Ana to Cal kick 15 when Ben arrives and Cal arrives
