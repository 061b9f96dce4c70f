#!/bin/sh
# Runs the example's five options on a hall of 14 m by 20 m, which has over a hundred modes.
set -eu

sed 's/\[4600\]/[5000, 4000, 5000]/; s/5600/20000/' "$(dirname "$0")/../examples/living-room.json" > hall.json
start=$(date +%s)
"$PROGRAM" hall.json > report.txt
echo "the hall took $(( $(date +%s) - start )) s"
grep -q '^34 joists, at most 613 mm apart. 190 modes retained' report.txt
grep -q '^The cheapest improvement that passes is "60 mm screed"' report.txt
