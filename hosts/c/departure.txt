# The driver could go on from stop 1 at once, but plans to take their whole break there.
0 correct resting -10080 0
0 stops 1:150 2:250
0 driving
150 resting
150 depart 195
200 wait

# A refused plan leaves the old one in place, and doesn't end the rest.
200 depart 240
210 depart 10000000001
210 depart -99999999999999999999
220 depart none

# The shift will have run out by this departure, so the driver isn't woken then.
220 depart 790
900 wait
