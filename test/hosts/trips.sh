# Replays the trips in hosts/c/, and short ones under the US limits or with a plan.

. test/hosts/replay.sh

# ---- Whole trips

for trip in trip bad_link garbled_rest late_report stale_resend departure; do
  dist/dispatch < hosts/c/$trip.txt > $log
  diff hosts/c/$trip.expected $log
done

dist/dispatch us < hosts/c/us_trip.txt > $log
diff hosts/c/us_trip.expected $log

# ---- The US limits

# 70 hours' duty use up the week, and 34 hours off give it back.
feed '0 correct resting -11520 0; 0 working; 4200 resting' us
grep -q '^4200 resting  Rest until 6240\. ' $log || wrong 'The end of the rest is wrong'

# A full break is in no pair, so one more minute in the berth can leave less time.
replay '0 driving; 360 berth; 959 driving; 1259 resting; 1439 working; 1639 stops 1:100' us
refuses_nothing
ends_with '1639 stops    Carry on. 340 min left (shift). Last stop: 1, 100 min away.'

replay '0 driving; 360 berth; 960 driving; 1260 resting; 1440 working; 1640 stops 1:100' us
refuses_nothing
ends_with '1640 stops    Carry on. 160 min left (shift). Last stop: 1, 100 min away.'

# ---- Plans for a minute at which the driver can't leave, or only just can

replay '0 driving; 270 resting; 270 stops 1:0 2:100; 270 depart 300; 316 wait'
refuses_nothing
ends_with ' 270 depart   Rest until 315. 0 min left (stint). Last stop: 1, 0 min away.' \
  ' 315 wake     You may resume. 270 min left (stint). Last stop: 2, 100 min away.' \
  ' 316 wait     You may resume. 270 min left (stint). Last stop: 2, 100 min away.'

replay '0 driving; 250 resting; 250 stops 1:0 2:10 3:100; 250 depart 280; 280 wait; 296 wait'
refuses_nothing
ends_with ' 250 depart   Rest until 295. 20 min left (stint). Last stop: 2, 10 min away.' \
  ' 280 wait     Rest until 295. 20 min left (stint). Last stop: 2, 10 min away.' \
  ' 295 wake     You may resume. 270 min left (stint). Last stop: 3, 100 min away.' \
  ' 296 wait     You may resume. 270 min left (stint). Last stop: 3, 100 min away.'

for plan in 700 790; do
  replay "0 driving; 150 resting; 150 stops 1:0 2:100; 150 depart $plan; 900 wait"
  refuses_nothing
  ends_with ' 150 depart   Rest until 810. 120 min left (stint). Last stop: 2, 100 min away.' \
    ' 681 wake     Rest until 810. 99 min left (shift). Last stop: 1, 0 min away.' \
    ' 810 wake     You may resume. 270 min left (stint). Last stop: 2, 100 min away.' \
    ' 900 wait     You may resume. 270 min left (stint). Last stop: 2, 100 min away.'
done

replay '0 driving; 360 berth; 360 stops 1:0 2:100; 360 depart 760; 781 wait' us
refuses_nothing
ends_with ' 360 depart   Rest until 780. 120 min left (stint). Last stop: 2, 100 min away.' \
  ' 741 wake     Rest until 780. 99 min left (shift). Last stop: 1, 0 min away.' \
  ' 780 wake     You may resume. 300 min left (day). Last stop: 2, 100 min away.' \
  ' 781 wait     You may resume. 300 min left (day). Last stop: 2, 100 min away.'

# The end of a rest is only good for the minute that was given.
replay '0 driving; 150 resting; 150 stops 1:0 2:100; 150 depart 680; 700 wait'
refuses_nothing
ends_with ' 150 depart   Rest until 680. 120 min left (stint). Last stop: 2, 100 min away.' \
  ' 680 wake     You may resume. 100 min left (shift). Last stop: 2, 100 min away.' \
  ' 681 wake     Rest until 810. 99 min left (shift). Last stop: 1, 0 min away.' \
  ' 700 wait     Rest until 810. 80 min left (shift). Last stop: 1, 0 min away.'
