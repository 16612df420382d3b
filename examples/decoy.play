title A decoy run opens the lane

player Ana at 6,14 speed 5.5
player Ben at 17,13 speed 5.5
player Cal at 28,14 speed 5
defender Dev at 18.5,14 speed 4.5
defender Eli at 13,24 speed 4

# Dev stands in the lane from Ana to Cal, but has to stay with Ben.
mark Dev on Ben
press Eli speed 2.5

# Ben is only a decoy. Take this run out, and Dev can cut the pass out.
run Ben to 19,7 then 27,2 wait 0.3
pass Ana to Cal kick 15 wait 2.6
