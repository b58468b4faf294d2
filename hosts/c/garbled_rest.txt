# Five minutes into a break, the truck reports something that can't be read.
0 correct resting -10080 0
0 stops 1:250 2:400
0 driving
250 resting
255 7

# Nobody knows what the driver has done since, so there's no break until the tachograph shows one.
300 resting
300 stops 1:0 2:150
305 correct resting 255 300
