title After you

player Ana at 8,16 speed 5.5
player Ben at 18,8 speed 5

run Ben to 28,10 when Ana passes
pass Ana to Ben when Ben starts
