#!/bin/sh
# Replays short trips through the sample daemon, and checks what it refuses and how each one ends.
set -eu

out=dist/short_trips
stet build --lib c prompter.stet -o $out/c
cc -O2 -iquote $out/c hosts/c/dispatch.c $out/c/libprompter.a -pthread -o $out/dispatch

# Replays a week's rest, and then these events. Any more arguments are the daemon's.
replay() {
  events=$1
  shift
  echo "0 correct resting -10080 0; $events" | tr ';' '\n' | $out/dispatch "$@" > $out/log
}

wrong() {
  echo "$1: $events"
  cat $out/log
  exit 1
}

# The daemon logged just these refusals.
refuses() {
  [ "$(grep ' refused ' $out/log)" = "$(printf '%s\n' "$@")" ] || wrong 'The refusals are wrong'
}

refuses_nothing() { refuses; }

ends_with() {
  [ "$(tail -n $# $out/log)" = "$(printf '%s\n' "$@")" ] || wrong 'The end is wrong'
}

# ---- Overtaken reports

replay '0 driving; 250 resting; 296 unknown; 297 driving 280; 297 stops 1:3 2:240'
refuses_nothing
ends_with ' 297 stops    Stop soon. 3 min left (stint). Last stop: 1, 3 min away.'

replay '0 driving; 250 resting; 296 7; 297 driving 280; 297 stops 1:3 2:240'
refuses " 296 refused  There's no such activity."
ends_with ' 297 stops    Stop soon. 3 min left (stint). Last stop: 1, 3 min away.'

parked='0 driving; 100 resting; 260 resting; 260 stops 1:0 2:15 3:260'
replay "$parked; 261 driving 110"
refuses_nothing
ends_with ' 261 driving  Rest until 305. 20 min left (stint). Last stop: 2, 15 min away.'

replay "$parked; 261 working 110"
refuses_nothing
ends_with ' 261 working  Rest until 305. 170 min left (stint). Last stop: 2, 15 min away.'

replay "$parked; 920 working; 921 driving 110"
refuses_nothing
ends_with ' 921 driving  Carry on. 270 min left (stint). Last stop: 3, 260 min away.'

for late in '261 driving 0' '261 resting 50' '261 berth 110' '261 unknown 110' \
  '260 correct resting 100 260; 261 driving 110' \
  '261 driving 110; 262 correct resting 200 260; 262 driving 110'; do
  replay "$parked; $late"
  set -- ${late##*;}
  refuses " $1 refused  It's before the last report."
  ends_with " $1 $(printf %-8s $2) You may resume. 270 min left (stint). Last stop: 3, 260 min away."
done

# ---- Resends

for first in resting working; do
  replay "0 driving; 100 $first; 100 driving; 255 stops 1:10 2:260; 255 $first 100"
  refuses " 255 refused  It's before the last report."
  ends_with " 255 $first  Stop soon. 15 min left (stint). Last stop: 1, 10 min away."
done

replay '0 driving; 200 resting; 250 driving; 255 correct driving 210 250; 260 resting 200'
refuses " 260 refused  It's before the last report."
ends_with ' 260 resting  No stop ahead is in reach. 20 min left (stint).'

# ---- Bad travel times

bad_travel='  90 refused  A travel time is bad.'
replay '0 stops 1:100 2:250; 0 driving; 90 stops 9:-1 1:60 2:210; 130 wait'
refuses "$bad_travel"
ends_with "$bad_travel" \
  '  90 stops    Carry on. 180 min left (stint). Last stop: 1, 60 min away.' \
  ' 120 wake     Stop soon. 150 min left (stint). Last stop: 1, 30 min away.' \
  ' 130 wait     Stop soon. 140 min left (stint). Last stop: 1, 20 min away.'

replay '0 stops 1:100 2:250; 0 driving; 90 stops 8:-1 9:-2'
refuses "$bad_travel" "$bad_travel"
ends_with '  90 stops    No stop ahead is in reach. 180 min left (stint).'

# Wherever its bad stops are, a route gets the advice that its good ones would, and a refusal for each
# bad one. Equal times show that the order is kept.
travels='-1 10000000001 60 210'
for a in $travels; do for b in $travels; do for c in $travels; do
  good=''
  set --
  for stop in 1:$a 2:$b 3:$c; do
    case $stop in *:60 | *:210) good="$good $stop" ;; *) set -- "$@" "$bad_travel" ;; esac
  done

  replay "0 stops 7:250; 0 driving; 90 stops $good; 400 wait"
  mv $out/log $out/good.log
  replay "0 stops 7:250; 0 driving; 90 stops 1:$a 2:$b 3:$c; 400 wait"
  refuses "$@"
  grep -v ' refused ' $out/log | cmp -s - $out/good.log || wrong 'The advice is wrong'
done; done; done

# ---- Plans that are too early

replay '0 driving; 270 resting; 270 stops 1:0 2:100; 270 depart 300; 316 wait'
refuses_nothing
ends_with ' 270 depart   Rest until 315. 0 min left (stint). Last stop: 1, 0 min away.' \
  ' 315 wake     You may resume. 270 min left (stint). Last stop: 2, 100 min away.' \
  ' 316 wait     You may resume. 270 min left (stint). Last stop: 2, 100 min away.'

replay '0 driving; 250 resting; 250 stops 1:0 2:10 3:100; 250 depart 280; 280 wait; 296 wait'
refuses_nothing
ends_with ' 250 depart   Rest until 295. 20 min left (stint). Last stop: 2, 10 min away.' \
  ' 280 wait     Rest until 295. 20 min left (stint). Last stop: 2, 10 min away.' \
  ' 295 wake     You may resume. 270 min left (stint). Last stop: 3, 100 min away.' \
  ' 296 wait     You may resume. 270 min left (stint). Last stop: 3, 100 min away.'

for plan in 700 790; do
  replay "0 driving; 150 resting; 150 stops 1:0 2:100; 150 depart $plan; 900 wait"
  refuses_nothing
  ends_with ' 150 depart   Rest until 810. 120 min left (stint). Last stop: 2, 100 min away.' \
    ' 681 wake     Rest until 810. 99 min left (shift). Last stop: 1, 0 min away.' \
    ' 810 wake     You may resume. 270 min left (stint). Last stop: 2, 100 min away.' \
    ' 900 wait     You may resume. 270 min left (stint). Last stop: 2, 100 min away.'
done

replay '0 driving; 360 berth; 360 stops 1:0 2:100; 360 depart 760; 781 wait' us
refuses_nothing
ends_with ' 360 depart   Rest until 780. 120 min left (stint). Last stop: 2, 100 min away.' \
  ' 741 wake     Rest until 780. 99 min left (shift). Last stop: 1, 0 min away.' \
  ' 780 wake     You may resume. 300 min left (day). Last stop: 2, 100 min away.' \
  ' 781 wait     You may resume. 300 min left (day). Last stop: 2, 100 min away.'

# ---- Rules that meet

replay "$parked; 260 depart 280; 261 driving 110; 306 wait"
refuses_nothing
ends_with ' 260 depart   Rest until 280. 270 min left (stint). Last stop: 3, 260 min away.' \
  ' 261 driving  Rest until 305. 20 min left (stint). Last stop: 2, 15 min away.' \
  ' 305 wake     You may resume. 270 min left (stint). Last stop: 3, 260 min away.' \
  ' 306 wait     You may resume. 270 min left (stint). Last stop: 3, 260 min away.'

# Overtaken work leaves a berth rest just long enough, or a minute short.
night='0 driving; 360 berth; 840 resting; 840 stops 1:0 2:100'
replay "$night; 841 working 780" us
refuses_nothing
ends_with ' 841 working  You may resume. 300 min left (day). Last stop: 2, 100 min away.'

replay "$night; 841 working 779" us
refuses_nothing
ends_with ' 841 working  Rest until 1440. 0 min left (shift). Last stop: 1, 0 min away.'

# ---- The limits that README.md and NOTES.md warn of

# A resend of rest holds after unknown from the same minute.
replay '0 driving; 100 resting; 100 driving; 100 unknown; 255 stops 1:10 2:260; 255 resting 100'
refuses_nothing
ends_with ' 255 resting  You may resume. 270 min left (stint). Last stop: 2, 260 min away.'

# The end of a rest is only good for the minute that was given.
replay '0 driving; 150 resting; 150 stops 1:0 2:100; 150 depart 680; 700 wait'
refuses_nothing
ends_with ' 150 depart   Rest until 680. 120 min left (stint). Last stop: 2, 100 min away.' \
  ' 680 wake     You may resume. 100 min left (shift). Last stop: 2, 100 min away.' \
  ' 681 wake     Rest until 810. 99 min left (shift). Last stop: 1, 0 min away.' \
  ' 700 wait     Rest until 810. 80 min left (shift). Last stop: 1, 0 min away.'

# The end of a rest depends on stops that are far beyond the driving that's left.
two_stints='0 driving; 200 resting; 245 driving; 515 resting'
replay "$two_stints; 515 stops 1:0 2:10"
refuses_nothing
ends_with ' 515 stops    Rest until 560. 0 min left (stint). Last stop: 1, 0 min away.'

replay "$two_stints; 515 stops 1:0 2:10 3:200"
refuses_nothing
ends_with ' 515 stops    Rest until 1175. 0 min left (stint). Last stop: 1, 0 min away.'

# Late driving overrides corrected rest, until that's corrected again.
wrong_start='0 driving; 5 stops 1:0 2:100; 5 driving -20000'
replay "$wrong_start"
refuses_nothing
ends_with '   5 driving  Stop now. 0 min left (stint). Last stop: 1, 0 min away.'

replay "$wrong_start; 5 correct resting -10080 0"
refuses_nothing
ends_with '   5 correct  Carry on. 265 min left (stint). Last stop: 2, 100 min away.'

# A full break is in no pair, so one more minute in the berth can leave less time.
replay '0 driving; 360 berth; 959 driving; 1259 resting; 1439 working; 1639 stops 1:100' us
refuses_nothing
ends_with '1639 stops    Carry on. 340 min left (shift). Last stop: 1, 100 min away.'

replay '0 driving; 360 berth; 960 driving; 1260 resting; 1440 working; 1640 stops 1:100' us
refuses_nothing
ends_with '1640 stops    Carry on. 160 min left (shift). Last stop: 1, 100 min away.'
