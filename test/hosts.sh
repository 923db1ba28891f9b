#!/bin/sh
# Builds the library for C, and runs each C program against it. It runs in the package's folder.
set -eu

stet build --lib c sterilizer.stet -o dist/c
for program in tracker tests backlog breakdown; do
  cc -O2 -Wall -Wextra -iquote dist/c "hosts/c/$program.c" dist/c/libsterilizer.a -pthread -o "dist/$program"
done

# README.md's example has to print what README.md shows.
block() { sed -n "/^\`\`\`$1\$/,/^\`\`\`\$/p" README.md | sed '1d;$d'; }
block c > dist/example.c
cc -O2 -Wall -Wextra -iquote dist/c dist/example.c dist/c/libsterilizer.a -pthread -o dist/example
dist/example > dist/example.txt
block text | diff - dist/example.txt

dist/tests
dist/tracker > dist/tracker.txt 2> dist/tracker.log
diff hosts/c/tracker.txt dist/tracker.txt
grep -q "valid Grams" dist/tracker.log

dist/backlog 300 8 8    # A large hospital's busy shift.
dist/backlog 5000 12 72 # Several days' trays at once.
dist/backlog 2000 2 8   # Far more than the machines can do in time.

# The same, with a third of the trays still on their way.
dist/backlog 300 8 8 33
dist/backlog 5000 12 72 33
dist/backlog 2000 2 8 33

# With a few rush trays, and with nothing but.
dist/backlog 300 8 8 33 5
dist/backlog 5000 12 72 0 50
dist/backlog 300 8 8 0 300

# A machine goes down for a week.
dist/breakdown 300 8 6 71 9
dist/breakdown 5000 12 72 1 120
