#!/bin/sh
# Runs the example's five options on a hall of 14 m by 20 m, which has over a hundred modes.
set -eu

floor_limits='s/"paces_hz"/"floor_limits": { "min_first_mode_hz": 6, "max_sag_1kn_mm": 0.5 }, &/'
sed -e 's/\[4600\]/[5000, 4000, 5000]/; s/5600/20000/' -e "$floor_limits" \
  "$(dirname "$0")/../examples/living-room.json" > hall.json
start=$(date +%s)
"$PROGRAM" hall.json > report.txt
echo "the hall took $(( $(date +%s) - start )) s"
grep -q '^34 joists, at most 613 mm apart. 190 modes retained' report.txt
grep -q '^First mode: 9.479 ≥ 6.000 Hz. Sag under 1 kN: 0.903 > 0.500 mm, at x = 2500, y = 18774 mm' report.txt
grep -q '^The cheapest improvement that passes is "60 mm screed"' report.txt
