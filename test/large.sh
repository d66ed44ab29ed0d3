#!/bin/sh
# Runs layouts far larger than a concert hall's through the built program, $PROGRAM.
set -e

# Reads links as pairs of numbers, and runs them on a bad network whose reference, d0, crashes or
# gets worse.
check() {
  name=$1
  count=$2
  {
    awk -v count="$count" 'BEGIN { for (i = 0; i < count; i++) print "device d" i, "id", i, "rank 1" }'
    awk '{ print "link d" $1, "d" $2 }'
    printf 'loss 5%%\nrepeat 5%%\nlate 1%% 20s\n'
  } > "$name"
  echo 'at 20s crash d0' | cat "$name" - | "$PROGRAM" - > "$name.out"

  # Everyone names d0, and then everyone else names d1.
  test "$(grep -c 'Settled after' "$name.out")" = 2
  test "$(grep -cE '^  d[0-9]+ +d0 ' "$name.out")" = "$count"
  test "$(grep -cE '^  d[0-9]+ +d1 ' "$name.out")" = "$((count - 1))"

  # A clock that only gets worse ends up naming d1 too.
  echo 'at 20s rank d0 2' | cat "$name" - | "$PROGRAM" - > "$name.out"
  test "$(grep -c 'Settled after' "$name.out")" = 2
  test "$(grep -cE '^  d[0-9]+ +d1 ' "$name.out")" = "$count"
}

awk 'BEGIN { for (i = 1; i < 100; i++) print i - 1, i }' | check chain 100
awk 'BEGIN { for (i = 0; i < 2000; i++) if (i != 2) print 2, i }' | check star 2000
awk 'BEGIN { for (i = 0; i < 100; i++) for (j = 0; j < i; j++) print i, j }' | check mesh 100
awk 'BEGIN { for (i = 0; i < 400; i++) { if (i % 20) print i - 1, i; if (i >= 20) print i - 20, i } }' |
  check grid 400
