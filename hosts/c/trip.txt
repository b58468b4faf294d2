# The driver has had a week off, and loads for half an hour.
0 correct resting -10080 0
0 stops 1:100 2:250 3:310 4:400 5:500 6:600
0 working
30 driving

# Fifteen minutes at stop 1 is the first part of a split break, so thirty at stop 2 completes it.
130 resting
145 driving
295 resting
330 driving

# The link drops at stop 3. Until the tachograph's record arrives, that time counts as driving.
390 unknown
450 stops 4:90 5:190 6:290
450 driving
455 correct resting 390 450

# A jam puts stop 5 out of the day's reach, so the driver spends the night at stop 4.
480 stops 4:60 5:210 6:310
540 resting
1300 wait
