title Wall pass
player Ana at 5,15 speed 5.5
player Ben at 14,8 speed 5
defender Dev at 12,14 speed 4

pass Ana to Ben
run Ana to 14,17 then 28,14 when Ben receives
pass Ben to Ana wait 0.3
