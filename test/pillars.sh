#!/bin/sh
# Plans a hall of 30 m by 20 m with 40 pillars and a pipe by each, and checks the saved plan.
set -eu

awk '
  function square(x, y, size) {
    print "obstacle"
    print x, y; print x + size, y; print x + size, y + size; print x, y + size
  }

  BEGIN {
    print "0 0\n30000 0\n30000 20000\n0 20000"
    for (x = 2000; x < 30000; x += 3600) {
      for (y = 2000; y < 20000; y += 3900) { square(x, y, 400); square(x + 900, y, 40) }
    }
  }
' > hall.txt

# It takes a second or two.
check_plan() {
  timeout 45 "$PROGRAM" hall.txt --side 200 "$@" --out plan.svg 2> report
  grep -A1 '^Slivers' report | grep -qx 'Obstacles: 80'
  set -- $(grep '^All' report) $(grep '^Slivers' report)

  awk -v whole="$2" -v cut="$3" -v slivers="$6" '
    function fail(message) { print message; exit 1 }

    # A hole goes the other way around, so it counts against its piece.
    function area_of(line,    loops, k, n, v, i, j, twice) {
      sub(/.* (points|d)="/, "", line)
      sub(/ ?Z?".*/, "", line)
      gsub(/[ML]/, "", line)
      for (k = split(line, loops, / Z /); k > 0; k--) {
        n = split(loops[k], v, /[ ,]/)
        for (i = 1; i < n; i += 2) {
          j = (i + 2) % n
          twice += v[j] * v[i + 1] - v[i] * v[j + 1]
        }
      }
      return twice / 2
    }

    /<g id="/ { split($0, quoted, "\""); group = quoted[2] }
    group == "walls" && /<polygon/ { room = area_of($0) }
    group ~ /^(whole|cut)-/ && /<(polygon|path)/ { covered += area_of($0) }
    group ~ /^whole-/ && /<polygon/ { drawn_whole++ }
    group ~ /^cut-/ && /<g>/ { drawn_cut++ }
    group ~ /^cut-/ && /<path/ { holed++ }
    group == "slivers" && /<(polygon|path)/ { drawn_slivers++ }

    END {
      if (whole < 17000 || drawn_whole != whole) fail(drawn_whole " whole tiles drawn, " whole " counted")
      if (drawn_cut != cut) fail(drawn_cut " cut tiles drawn, " cut " counted")
      if (drawn_slivers != slivers) fail(drawn_slivers " slivers drawn, " slivers " counted")
      if (holed == 0) fail("no pipe is inside a tile")

      # In square meters, of which a thin tile is 0.024 and the pipes come to 0.064.
      laid = 600 * covered / room
      floor = 600 - 40 * (0.4 * 0.4 + 0.04 * 0.04)
      if (laid < floor - 0.01 || laid > floor + 0.01) fail("the tiles cover " laid " of " floor)
    }
  ' plan.svg
}

check_plan

# This start is half a side from a pillar, and its chalk line runs along a row of them.
check_plan --start 13300,10200
grep -qx 'Start at A, 13300 mm right and 10200 mm up from O, the corner at (0, 0).' report
