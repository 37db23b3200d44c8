#!/bin/sh
# Plans a hall of 30 m by 20 m in 100 mm tiles, which takes some 74,000, and checks the saved plan.
set -eu

printf '0 0\n30000 0\n30000 20000\n0 20000\n' > hall.txt
"$PROGRAM" hall.txt --side 100 --out plan.svg 2> report

# A thin tile is 0.006 square meters.
awk -v least_whole=70000 -v untiled=0 -v slack=0.002 -v has_holes=0 \
  -f "$(dirname "$0")/check_plan.awk" report plan.svg
