#!/bin/sh
# Builds the library and the C programs once, and runs each topic in test/hosts/ against them. It runs
# in the project's folder.
set -eu

stet build --lib c prompter.stet -o dist/c
for program in dispatch test_prompter; do
  cc -O2 -Wall -Wextra -Werror -iquote dist/c hosts/c/$program.c dist/c/libprompter.a -pthread -o dist/$program
done

for topic in header readme trips reports stops parsing; do
  sh -eu test/hosts/$topic.sh || { echo "test/hosts/$topic.sh failed"; exit 1; }
done

dist/test_prompter
