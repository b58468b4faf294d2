# Checks that README.md's examples print what it shows.

# The first block of C is a whole program.
awk '/^```/ && is_inside { exit } is_inside; /^```c$/ { is_inside = 1 }' README.md > dist/readme.c
cc -Wall -Wextra -Werror -iquote dist/c dist/readme.c dist/c/libprompter.a -pthread -o dist/readme
dist/readme > dist/printed.out
sed -n 's/^    Last stop /Last stop /p' README.md | diff - dist/printed.out

# The lines of the trip are those that begin with a minute.
grep '^     [0-9]' README.md | cut -c5- > dist/shown.out
dist/dispatch < hosts/c/trip.txt | grep -xFf dist/shown.out > dist/printed.out
diff dist/shown.out dist/printed.out
