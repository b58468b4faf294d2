# The driver parks for the night and goes into the berth. Then the link resends two old reports.
0 correct resting -10080 0
0 stops 1:250
0 driving
250 resting
260 berth
260 stops 1:0 2:260
280 resting 250
600 driving 0
910 wait
