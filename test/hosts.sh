#!/bin/sh
# Builds the library for C, and runs the C programs against it. It runs in the project's folder.
set -eu

stet build --lib c prompter.stet -o dist/c

# Each export that can change a driver has to claim that their limits and warning stay as they were.
awk '
  /^$/ { is_claimed = 0 }
  /^\/\/ - `@limits == old @limits and @warning == old @warning`$/ { is_claimed = 1 }
  /^static inline .*(\(|, )prompter_Driver \*/ && !/prompter_drop_Driver/ {
    edits++
    if (!is_claimed) { print "This may change the limits: " $0; is_bad = 1 }
  }
  END { exit is_bad || edits < 2 }
' dist/c/prompter.h

# An argument that breaks its type or a `require` aborts the daemon, and `must not panic` doesn't
# cover that. So each export has to finish, or else stop only for lack of memory. The header gives
# one reason for each, and a test of an argument comes first.
awk '
  /^static inline / && !/prompter_drop_/ { exports++ }
  /^\/\/ [A-Za-z_.]+ (finishes\.|may stop: uses the heap)/ { safe++; next }
  /^\/\/ [A-Za-z_.]+ may stop/ { print "This may abort the daemon: " $0 }
  END { exit safe != exports }
' dist/c/prompter.h

# Prints each refusal's name and the header's comment on it, a line for each.
refusals_in_header() {
  awk '
    sub(/^  \/\//, "") { comment = comment $0; next }
    sub(/^  prompter_Refusal_/, "") && sub(/,$/, "") { print "`" $1 "`:" comment }
    { comment = "" }
  ' dist/c/prompter.h
}

# Sent as a correction, a stale resend would erase driving.
refusals_in_header | grep -q '^`out_of_order`: .*Only log it' \
  || { echo "The header doesn't say to only log a report that's out of order"; exit 1; }

# The header and README.md say the same of every refusal, word for word.
awk '/^  / { printf "%s", substr($0, 2); next } { printf "\n%s", $0 }' README.md > dist/readme.out
refusals_in_header | while read -r refusal; do
  grep -qxF -- "- $refusal" dist/readme.out || { echo "README.md doesn't agree on $refusal"; exit 1; }
done

compile() {
  cc -O2 -Wall -Wextra -Werror -iquote dist/c "hosts/c/$1.c" dist/c/libprompter.a -pthread -o "dist/$1"
}

compile dispatch
for trip in trip bad_link garbled_rest late_report stale_resend departure; do
  dist/dispatch < "hosts/c/$trip.txt" > "dist/$trip.out"
  diff "hosts/c/$trip.expected" "dist/$trip.out"
done

dist/dispatch us < hosts/c/us_trip.txt > dist/us_trip.out
diff hosts/c/us_trip.expected dist/us_trip.out

# Under US limits, 70 hours' duty use up the week, and 34 hours off give it back.
printf '%s\n' '0 correct resting -11520 0' '0 working' '4200 resting' | dist/dispatch us > dist/week.out
grep -q '^4200 resting  Rest until 6240\. ' dist/week.out

# A mistyped argument mustn't leave a driver under the wrong limits.
for arguments in US 'us us'; do
  if dist/dispatch $arguments < /dev/null 2> dist/line.err; then echo "The daemon took: $arguments"; exit 1; fi
done

# Prints the minutes and prompts of a trip on which the first activity is followed by the second.
prompts_after() {
  printf '%s\n' '0 correct resting -10080 0' '0 stops 1:100 2:250 3:400' '0 driving' \
    "100 $1" "105 $2" '2000 wait' | dist/dispatch > dist/prompts.out
  awk '$2 != "refused" { $2 = ""; print }' dist/prompts.out
}

# Whatever the driver was doing, a report that's garbled leaves them no better off than a lost link.
for activity in unknown driving working resting berth; do
  prompts_after $activity unknown > dist/lost.out
  for report in 5 255 259 -1 99999999999999999999 '7 102' '7 99' 'resting 106' \
    'resting 99999999999999999999'; do
    prompts_after $activity "$report" > dist/garbled.out
    cmp -s dist/lost.out dist/garbled.out || { echo "Report $report after $activity isn't unknown time"; exit 1; }
  done
done

# A report that's out of order is logged, and changes nothing. Overtaken driving and work from 99 are
# accepted, but that minute is driving already.
for activity in unknown driving working resting berth; do
  prompts_after $activity wait > dist/unchanged.out
  for report in 'unknown 99' 'driving 99' 'working 99' 'resting 99' 'berth 99' 'driving 0' 'working -1'; do
    prompts_after $activity "$report" > dist/stale.out
    case $report in 'driving 99' | 'working 99') refusals=0 ;; *) refusals=1 ;; esac
    logged=$(grep -c "^ 105 refused  It's before the last report" dist/prompts.out || true)
    [ "$logged" = $refusals ] || { echo "Report $report after $activity was refused $logged times"; exit 1; }
    cmp -s dist/unchanged.out dist/stale.out || { echo "Report $report after $activity changed something"; exit 1; }
  done
done

# No word is ever dropped. One more after any whole event ends the replay, with no prompt for it.
for event in 'unknown 5' 'driving 5' 'working 5' 'resting 5' 'berth 5' '3 5' '7 5' 'correct resting 0 5' \
  'stops' 'stops 1:100' 'depart 20' 'depart none' 'wait'; do
  echo "10 $event" | dist/dispatch > dist/line.out
  for extra in 5 driving '#'; do
    status=0
    echo "10 $event $extra" | dist/dispatch > dist/line.out 2> dist/line.err || status=$?
    if [ $status != 1 ] || [ -s dist/line.out ] || ! grep -q '^dispatch: ' dist/line.err; then
      echo "The daemon read the line: 10 $event $extra"
      exit 1
    fi
  done
done

# A plan that can't be read isn't taken for none.
for event in 'depart' 'depart never' 'depart 20x'; do
  if echo "10 $event" | dist/dispatch 2> dist/line.err; then echo "The daemon read: 10 $event"; exit 1; fi
  grep -q '^dispatch: ' dist/line.err
done

# A stop that lacks its travel time never takes one from the next stop.
for a in '' 100; do for b in '' 300; do for c in '' 200; do
  [ "$a$b$c" != 100300200 ] || continue
  event="stops 1:$a 2:$b 3:$c"
  if echo "10 $event" | dist/dispatch 2> dist/line.err; then echo "The daemon read: 10 $event"; exit 1; fi
  grep -q '^dispatch: ' dist/line.err
done; done; done

compile test_prompter
dist/test_prompter
