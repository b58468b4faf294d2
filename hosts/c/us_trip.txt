# Replay this with the argument `us`. The driver has had eight days off.
0 correct resting -11520 0
0 stops 1:200 2:360 3:660 4:800 5:1020 6:1200
0 driving

# Forty minutes' fuelling at stop 1 is the 30-minute break.
200 working
240 driving

# Eight hours in the berth at stop 2 don't count against the shift.
400 berth
880 driving

# Two hours at stop 3 pair with them, so only the driving in between still counts.
1180 resting
1300 driving

# At stop 5, those two hours need eight more in the berth to pair with.
1660 berth
2200 wait
