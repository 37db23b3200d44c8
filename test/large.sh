#!/bin/sh
# Plans a hall of 30 m by 20 m in 100 mm tiles, which takes some 74,000, and checks the saved plan.
set -eu

printf '0 0\n30000 0\n30000 20000\n0 20000\n' > hall.txt
"$PROGRAM" hall.txt --side 100 --out plan.svg 2> report
set -- $(grep '^All' report)

awk -v whole="$2" -v cut="$3" '
  function fail(message) { print message; exit 1 }

  function area_of(line,    n, v, i, j, twice) {
    sub(/.*points="/, "", line)
    sub(/".*/, "", line)
    n = split(line, v, /[ ,]/)
    for (i = 1; i < n; i += 2) {
      j = (i + 2) % n
      twice += v[j] * v[i + 1] - v[i] * v[j + 1]
    }
    return twice / 2
  }

  /<g id="/ { split($0, quoted, "\""); group = quoted[2] }
  group == "walls" && /<polygon/ { room = area_of($0) }
  group ~ /^(whole|cut)-/ && /<polygon/ { covered += area_of($0) }
  group ~ /^whole-/ && /<polygon/ { drawn_whole++ }
  group ~ /^cut-/ && /<g>/ { drawn_cut++ }
  group ~ /-arcs$/ && /<path/ {
    sub(/.*"M/, "")
    sub(/".*/, "")
    ends[group $1]++
    ends[group $NF]++
  }

  END {
    if (whole < 70000 || drawn_whole != whole) fail(drawn_whole " whole tiles drawn, " whole " counted")
    if (drawn_cut != cut) fail(drawn_cut " cut tiles drawn, " cut " counted")

    # One thin tile is about 5 square units on this page.
    if (covered < room - 2 || covered > room + 2) fail("the tiles cover " covered " of " room)

    # Only a cut tile can have an edge with nothing beyond it, and no more than three.
    for (end in ends) {
      if (ends[end] > 2) fail("more than two arcs end at " end)
      if (ends[end] == 1) loose++
    }
    if (loose > 3 * cut) fail(loose " arcs stop short")
  }
' plan.svg
