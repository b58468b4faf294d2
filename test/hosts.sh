#!/bin/sh
# Builds the library for C, and runs the C programs against it. It runs in the project's folder.
set -eu

stet build --lib c prompter.stet -o dist/c

compile() {
  cc -O2 -Wall -Wextra -Werror -iquote dist/c "hosts/c/$1.c" dist/c/libprompter.a -pthread -o "dist/$1"
}

compile dispatch
for trip in trip bad_link; do
  dist/dispatch < "hosts/c/$trip.txt" > "dist/$trip.out"
  diff "hosts/c/$trip.expected" "dist/$trip.out"
done

compile test_prompter
dist/test_prompter
