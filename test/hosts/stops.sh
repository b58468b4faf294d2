# Checks what the sample daemon makes of a route that has bad stops, or too few.

. test/hosts/replay.sh

# ---- Bad travel times

bad_travel='  90 refused  A travel time is bad.'
replay '0 stops 1:100 2:250; 0 driving; 90 stops 9:-1 1:60 2:210; 130 wait'
refuses "$bad_travel"
ends_with "$bad_travel" \
  '  90 stops    Carry on. 180 min left (stint). Last stop: 1, 60 min away.' \
  ' 120 wake     Stop soon. 150 min left (stint). Last stop: 1, 30 min away.' \
  ' 130 wait     Stop soon. 140 min left (stint). Last stop: 1, 20 min away.'

replay '0 stops 1:100 2:250; 0 driving; 90 stops 8:-1 9:-2'
refuses "$bad_travel" "$bad_travel"
ends_with '  90 stops    No stop ahead is in reach. 180 min left (stint).'

# Wherever its bad stops are, a route gets the advice that its good ones would, and a refusal for each
# bad one. Equal times show that the order is kept.
travels='-1 10000000001 60 210'
for a in $travels; do for b in $travels; do for c in $travels; do
  good=''
  set --
  for stop in 1:$a 2:$b 3:$c; do
    case $stop in *:60 | *:210) good="$good $stop" ;; *) set -- "$@" "$bad_travel" ;; esac
  done

  replay "0 stops 7:250; 0 driving; 90 stops $good; 400 wait"
  mv $log $log.good
  replay "0 stops 7:250; 0 driving; 90 stops 1:$a 2:$b 3:$c; 400 wait"
  refuses "$@"
  grep -v ' refused ' $log | cmp -s - $log.good || wrong 'The advice is wrong'
done; done; done

# ---- A route that's cut short

# The end of a rest depends on stops that are far beyond the driving that's left.
two_stints='0 driving; 200 resting; 245 driving; 515 resting'
replay "$two_stints; 515 stops 1:0 2:10"
refuses_nothing
ends_with ' 515 stops    Rest until 560. 0 min left (stint). Last stop: 1, 0 min away.'

replay "$two_stints; 515 stops 1:0 2:10 3:200"
refuses_nothing
ends_with ' 515 stops    Rest until 1175. 0 min left (stint). Last stop: 1, 0 min away.'
