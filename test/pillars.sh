#!/bin/sh
# Plans a hall of 30 m by 20 m with 40 pillars and a pipe by each, and checks the saved plan.
set -eu

awk '
  function square(x, y, size) {
    print "obstacle"
    print x, y; print x + size, y; print x + size, y + size; print x, y + size
  }

  BEGIN {
    print "0 0\n30000 0\n30000 20000\n0 20000"
    for (x = 2000; x < 30000; x += 3600) {
      for (y = 2000; y < 20000; y += 3900) { square(x, y, 400); square(x + 900, y, 40) }
    }
  }
' > hall.txt

# It takes a second or two.
check_plan() {
  timeout 45 "$PROGRAM" hall.txt --side 200 "$@" --out plan.svg 2> report
  grep -A1 '^Slivers' report | grep -qx 'Obstacles: 80'

  # The pillars come to 6.4 square meters and the pipes to 0.064, and a thin tile is 0.024.
  awk -v least_whole=17000 -v untiled=6.464 -v slack=0.01 -v has_holes=1 \
    -f "$(dirname "$0")/check_plan.awk" report plan.svg
}

check_plan

# This start is half a side from a pillar, and its chalk line runs along a row of them.
check_plan --start 13300,10200
grep -qx 'Start at A, 13300 mm right and 10200 mm up from O, the corner at (0, 0).' report
