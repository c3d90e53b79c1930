place: Ward 4, Riverside School

style: 101
received: 500
checkins: 312
scanned: 305
voted: 306
emergency: 0
provisional: 5
spoiled: 3
unused: 185

style: 102
received: 200
checkins: 118
scanned: 116
voted: 115
emergency: 0
provisional: 2
spoiled: 1
unused: 81

style: 103
received: 100
checkins: 41
scanned: 37
voted: 38
emergency: 4
provisional: 0
spoiled: 0
unused: 59

note: 3 spoil in 101
note: 1 spoil in 102: marked two candidates
note: 1 walkout in 101: left at 2:15 pm without casting it
note: 1 jam: 10:40 am, cleared by the chief judge
remark: The power was off from 4:05 to 4:20 pm.
