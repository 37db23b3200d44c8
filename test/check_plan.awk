# Checks the saved plan of a hall of 30 m by 20 m against its report. Give it the report's file and
# then the plan's, and set these with -v:
#   least_whole  the fewest whole tiles that the hall can take
#   untiled      the area of its obstacles, in square meters
#   slack        how far the area that's laid may be from the floor's, in square meters
#   has_holes    1 if some obstacle is inside a tile, and otherwise 0

function fail(message) { print message; exit 1 }

# A hole goes the other way around, so it counts against its piece.
function area_of(line,    loops, k, n, v, i, j, twice) {
  sub(/.* (points|d)="/, "", line)
  sub(/ ?Z?".*/, "", line)
  gsub(/[ML]/, "", line)
  for (k = split(line, loops, / Z /); k > 0; k--) {
    n = split(loops[k], v, /[ ,]/)
    for (i = 1; i < n; i += 2) {
      j = (i + 2) % n
      twice += v[j] * v[i + 1] - v[i] * v[j + 1]
    }
  }
  return twice / 2
}

# The report
/^All / { whole = $2; cut = $3 }
/^Slivers: / { slivers = $2 }

# The plan
/<g id="/ { split($0, quoted, "\""); group = quoted[2] }
group == "walls" && /<polygon/ { room = area_of($0) }
group ~ /^(whole|cut)-/ && /<(polygon|path)/ { covered += area_of($0) }
group ~ /^whole-/ && /<polygon/ { drawn_whole++ }
group ~ /^cut-/ && /<g>/ { drawn_cut++ }
group ~ /^cut-/ && /<path/ { holed++ }
group == "slivers" && /<(polygon|path)/ { drawn_slivers++ }
group ~ /-arcs$/ && /<path/ {
  sub(/.*"M/, "")
  sub(/".*/, "")
  ends[group $1]++
  ends[group $NF]++
}

END {
  if (whole < least_whole) fail("only " whole " whole tiles")
  if (drawn_whole != whole) fail(drawn_whole " whole tiles drawn, " whole " counted")
  if (drawn_cut != cut) fail(drawn_cut " cut tiles drawn, " cut " counted")
  if (drawn_slivers != slivers) fail(drawn_slivers " slivers drawn, " slivers " counted")
  if ((holed > 0) != has_holes) fail(holed + 0 " pieces have holes")

  laid = 600 * covered / room
  floor = 600 - untiled
  if (laid < floor - slack || laid > floor + slack) fail("the tiles cover " laid " of " floor)

  # Only a cut tile can have an edge with nothing beyond it, and no more than three.
  for (end in ends) {
    if (ends[end] > 2) fail("more than two arcs end at " end)
    if (ends[end] == 1) loose++
  }
  if (loose > 3 * cut) fail(loose " arcs stop short")
}
