# A truck sends bad data all the way. None of it gives the driver more time, or delays a warning.
0 correct resting -10080 0
0 stops 1:100 2:250 3:310
0 driving
50 7
60 259
70 correct 7 0 60
80 correct resting 0 81
90 correct resting 60 0
100 correct resting -99999999999 60

# Stop 3 is left out from here on.
110 stops 2:140 3:-1

# This one comes in the very minute of the warning.
220 -1

# 3 is the code for resting.
250 3
300 wait
