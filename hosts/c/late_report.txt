# The driver parks at 200, but the report takes ten minutes to arrive.
0 correct resting -10080 0
0 stops 1:260
0 driving
210 resting 200

# The office finds 40 minutes' driving in that rest, and then the link sends the report again.
255 correct driving 210 250
255 stops 1:0 2:100 3:250
260 resting 200

# The driver sets off at 295, and that report is late too.
310 driving 295
310 stops 2:85 3:235
