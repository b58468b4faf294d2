# Checks what the sample daemon makes of reports that are garbled, out of order, overtaken or resent.

. test/hosts/replay.sh

# ---- Reports that change nothing, or are taken for a lost link

# Prints the minutes and prompts of a trip on which the first activity is followed by the second.
prompts_after() {
  replay "0 stops 1:100 2:250 3:400; 0 driving; 100 $1; 105 $2; 2000 wait"
  awk '$2 != "refused" { $2 = ""; print }' $log
}

# After this activity, the report leaves the driver with the same prompts as the other event does.
acts_as() {
  prompts_after "$1" "$3" > $log.other
  prompts_after "$1" "$2" > $log.prompts
  cmp -s $log.other $log.prompts || wrong "The prompts aren't as after $3"
}

for activity in unknown driving working resting berth; do
  # A report that's garbled leaves the driver no better off than a lost link.
  for report in 5 255 259 -1 99999999999999999999 '7 102' '7 99' 'resting 106' \
    'resting 99999999999999999999'; do
    acts_as $activity "$report" unknown
  done

  # A report that's out of order is logged, and changes nothing.
  for report in 'unknown 99' 'resting 99' 'berth 99' 'driving 0' 'working -1'; do
    acts_as $activity "$report" wait
    refuses " 105 refused  It's before the last report."
  done

  # Overtaken driving or work is accepted, and changes nothing in a minute that's driving already.
  for report in 'driving 99' 'working 99'; do
    acts_as $activity "$report" wait
    refuses_nothing
  done
done

# ---- Overtaken reports

replay '0 driving; 250 resting; 296 unknown; 297 driving 280; 297 stops 1:3 2:240'
refuses_nothing
ends_with ' 297 stops    Stop soon. 3 min left (stint). Last stop: 1, 3 min away.'

replay '0 driving; 250 resting; 296 7; 297 driving 280; 297 stops 1:3 2:240'
refuses " 296 refused  There's no such activity."
ends_with ' 297 stops    Stop soon. 3 min left (stint). Last stop: 1, 3 min away.'

parked='0 driving; 100 resting; 260 resting; 260 stops 1:0 2:15 3:260'
replay "$parked; 261 driving 110"
refuses_nothing
ends_with ' 261 driving  Rest until 305. 20 min left (stint). Last stop: 2, 15 min away.'

replay "$parked; 261 working 110"
refuses_nothing
ends_with ' 261 working  Rest until 305. 170 min left (stint). Last stop: 2, 15 min away.'

replay "$parked; 920 working; 921 driving 110"
refuses_nothing
ends_with ' 921 driving  Carry on. 270 min left (stint). Last stop: 3, 260 min away.'

for late in '261 driving 0' '261 resting 50' '261 berth 110' '261 unknown 110' \
  '260 correct resting 100 260; 261 driving 110' \
  '261 driving 110; 262 correct resting 200 260; 262 driving 110'; do
  replay "$parked; $late"
  set -- ${late##*;}
  refuses " $1 refused  It's before the last report."
  ends_with " $1 $(printf %-8s $2) You may resume. 270 min left (stint). Last stop: 3, 260 min away."
done

# Overtaken driving puts off a planned departure.
replay "$parked; 260 depart 280; 261 driving 110; 306 wait"
refuses_nothing
ends_with ' 260 depart   Rest until 280. 270 min left (stint). Last stop: 3, 260 min away.' \
  ' 261 driving  Rest until 305. 20 min left (stint). Last stop: 2, 15 min away.' \
  ' 305 wake     You may resume. 270 min left (stint). Last stop: 3, 260 min away.' \
  ' 306 wait     You may resume. 270 min left (stint). Last stop: 3, 260 min away.'

# Overtaken work leaves a berth rest just long enough, or a minute short.
night='0 driving; 360 berth; 840 resting; 840 stops 1:0 2:100'
replay "$night; 841 working 780" us
refuses_nothing
ends_with ' 841 working  You may resume. 300 min left (day). Last stop: 2, 100 min away.'

replay "$night; 841 working 779" us
refuses_nothing
ends_with ' 841 working  Rest until 1440. 0 min left (shift). Last stop: 1, 0 min away.'

# Late driving overrides corrected rest, until that's corrected again.
wrong_start='0 driving; 5 stops 1:0 2:100; 5 driving -20000'
replay "$wrong_start"
refuses_nothing
ends_with '   5 driving  Stop now. 0 min left (stint). Last stop: 1, 0 min away.'

replay "$wrong_start; 5 correct resting -10080 0"
refuses_nothing
ends_with '   5 correct  Carry on. 265 min left (stint). Last stop: 2, 100 min away.'

# ---- Resends

for first in resting working; do
  replay "0 driving; 100 $first; 100 driving; 255 stops 1:10 2:260; 255 $first 100"
  refuses " 255 refused  It's before the last report."
  ends_with " 255 $first  Stop soon. 15 min left (stint). Last stop: 1, 10 min away."
done

replay '0 driving; 200 resting; 250 driving; 255 correct driving 210 250; 260 resting 200'
refuses " 260 refused  It's before the last report."
ends_with ' 260 resting  No stop ahead is in reach. 20 min left (stint).'

# A resend of rest holds after unknown from the same minute.
replay '0 driving; 100 resting; 100 driving; 100 unknown; 255 stops 1:10 2:260; 255 resting 100'
refuses_nothing
ends_with ' 255 resting  You may resume. 270 min left (stint). Last stop: 2, 260 min away.'
