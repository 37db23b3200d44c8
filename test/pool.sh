#!/bin/sh
# Plans a 300 mm border around a 50 m pool, which takes some 96,000 tiles. With the pool as an
# obstacle, it may take at most twice as long as the same border does as one outline with a slit.
set -eu

walls='0 0\n50600 0\n50600 25600\n0 25600\n'
printf "${walls}obstacle\n300 300\n50300 300\n50300 25300\n300 25300\n" > pool.txt
printf "${walls}0 301\n300 301\n300 25300\n50300 25300\n50300 300\n0 300\n" > slit.txt

# Prints the processor's seconds, since other scripts run at the same time.
seconds_for() (
  "$PROGRAM" "$1.txt" --side 25 --tries 30 --out "$1.svg" 2> "$1.report" || exit
  times > "$1.times"
  awk -F '[ms ]+' 'NR == 2 { print 60 * ($1 + $3) + $2 + $4 }' "$1.times"
)

pool=$(seconds_for pool)
slit=$(seconds_for slit)

diff - pool.report <<'END'
        whole     cut   total
Thick   49355   10250   59605
Thin    29946    6323   36269
All     79301   16573   95874
Slivers: 1967 (pieces under 20% of a tile)
Obstacles: 1
Position 9 is the best of 30 from seed 1. They left 1967 to 8382 slivers.
Start at A, 25324 mm right and 295 mm up from O, the corner at (0, 0).
END
grep -qF ">$(tail -n 1 pool.report)<" pool.svg
grep -qF '>95,874 tiles in all<' pool.svg

if awk "BEGIN { exit !($pool > 2 * $slit) }"; then
  echo "the pool took $pool seconds, and the slit took $slit"
  exit 1
fi
