title The winger goes too early
pitch 60 by 40
kick 11

player Gus at 6,26 speed 5
player Ana at 18,20 speed 5.5
player Ben at 24,6 speed 6.5
player Cal at 34,30 speed 5.5
defender Dev at 14,27 speed 4.5
defender Eli at 33,19 speed 4.5

pass Gus to Ana wait 0.3
run Dev to 16,23 when Gus passes

# Ben sets off before Ana has the ball, and is out of range when it's played.
run Ben to 52,5 when Gus passes
pass Ana to Ben wait 0.6
run Cal to 52,22 when Ben receives
pass Ben to Cal wait 1
