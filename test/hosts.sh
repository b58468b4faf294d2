#!/bin/sh
# Builds the library for C, and runs the C programs against it. It runs in the project's folder.
set -eu

stet build --lib c prompter.stet -o dist/c

# Each export that can change a driver has to claim that their limits and warning stay as they were.
awk '
  /^$/ { is_claimed = 0 }
  /^\/\/ - `@limits == old @limits and @warning == old @warning`$/ { is_claimed = 1 }
  /^static inline .*(\(|, )prompter_Driver \*/ && !/prompter_drop_Driver/ {
    edits++
    if (!is_claimed) { print "This may change the limits: " $0; is_bad = 1 }
  }
  END { exit is_bad || edits < 2 }
' dist/c/prompter.h

# An argument that breaks its type or a `require` aborts the daemon, and `must not panic` doesn't
# cover that. So each export has to finish, or else stop only for lack of memory. The header gives
# one reason for each, and a test of an argument comes first.
awk '
  /^static inline / && !/prompter_drop_/ { exports++ }
  /^\/\/ [A-Za-z_.]+ (finishes\.|may stop: uses the heap)/ { safe++; next }
  /^\/\/ [A-Za-z_.]+ may stop/ { print "This may abort the daemon: " $0 }
  END { exit safe != exports }
' dist/c/prompter.h

compile() {
  cc -O2 -Wall -Wextra -Werror -iquote dist/c "hosts/c/$1.c" dist/c/libprompter.a -pthread -o "dist/$1"
}

compile dispatch
for trip in trip bad_link garbled_rest; do
  dist/dispatch < "hosts/c/$trip.txt" > "dist/$trip.out"
  diff "hosts/c/$trip.expected" "dist/$trip.out"
done

compile test_prompter
dist/test_prompter
