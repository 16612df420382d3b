title Give and go, then the cutback
pitch 40 by 25

player Ana at 5,17 speed 5.5
player Ben at 15,9 speed 5
player Cal at 19,3 speed 5.5
player Mia at 16,22 speed 6
defender Dev at 12,19 speed 4
defender Eli at 25,7 speed 4
defender Fay at 34,12 speed 4.5

# Ana plays into Ben's feet, and runs past Dev for the return.
run Ben to 13,9 speed 3
pass Ana to Ben wait 0.4
run Ana to 13,15.5 then 26,14 when Ana passes 1st
run Dev to 11,14 when Ana passes 1st wait 0.3
pass Ben to Ana wait 0.8

# Mia overlaps as the return is played, and Cal attacks the far post.
run Mia to 24,23 then 35,22 when Ben passes wait 0.6
pass Ana to Mia wait 0.5
run Cal to 28,3 then 35,9 when Ana receives wait 0.6
pass Mia to Cal kick 14 wait 0.9
