# Checks that the sample daemon quits at an argument or a line that it can't read.

. test/hosts/replay.sh

# A mistyped argument mustn't leave a driver under the wrong limits.
quits_at '' US
quits_at '' us us

# No word is ever dropped. One more after any whole event ends the replay.
for event in 'unknown 5' 'driving 5' 'working 5' 'resting 5' 'berth 5' '3 5' '7 5' 'correct resting 0 5' \
  'stops' 'stops 1:100' 'depart 20' 'depart none' 'wait'; do
  feed "10 $event"
  for extra in 5 driving '#'; do quits_at "10 $event $extra"; done
done

# A plan that can't be read isn't taken for none.
for event in 'depart' 'depart never' 'depart 20x'; do quits_at "10 $event"; done

# A stop that lacks its travel time never takes one from the next stop.
for a in '' 100; do for b in '' 300; do for c in '' 200; do
  [ "$a$b$c" = 100300200 ] || quits_at "10 stops 1:$a 2:$b 3:$c"
done; done; done
