#!/bin/sh
# Surveys a venue of 57 devices with the built program, $PROGRAM, and replays one of its rows.
set -e

# A ring of eight switches with six amps each, and a word clock on the first.
awk 'BEGIN {
  print "device clock id 1 rank 1\nlink clock switch0\nloss 1%"
  for (s = 0; s < 8; s++) {
    print "device switch" s, "id", 10 + s, "rank 3\nlink switch" s, "switch" (s + 1) % 8
    for (a = 0; a < 6; a++) print "device amp" s a, "id", 100 + 10 * s + a, "rank 5\nlink amp" s a, "switch" s
  }
}' > venue
"$PROGRAM" venue --survey > out

# Each switch is a single point of failure, and so is each link that isn't in the ring.
test "$(tail -n 1 out)" = 'Passed. Faults tried: 114. Single points of failure: 57.'
grep -qF 'Each trial has its fault at 9.3s, its repair at 18.6s and its end at 27.9s.' out

printf 'lifetime 3.1s\nat 9.3s crash switch3\nat 18.6s restart switch3\nend 27.9s\n' |
  cat venue - | "$PROGRAM" - > replay
test "$(awk '$1 == "crash" && $2 == "switch3" { print $4 ".", $6 "." }' out)" = \
  "$(awk '/Settled after/ && ++phase > 1 { print $3 }' replay | paste -s -d ' ' -)"
