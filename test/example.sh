#!/bin/sh
# Runs the README's example, and compares the whole report with the one that is kept beside it.
set -eu

examples="$(dirname "$0")/../examples"
"$PROGRAM" "$examples/living-room.json" > report.txt
diff "$examples/living-room.txt" report.txt

# The README shows that report's last eight lines.
readme="$examples/../README.md"
tail -n 8 report.txt > ending.txt
sed -n '/^    Option  /,/^    The cheapest/{s/^    //;p;}' "$readme" | diff - ending.txt

# The README's job with floor limits passes, and gives the line that is shown below it.
sed -n '/^{$/,/^}$/p' "$readme" | "$PROGRAM" - > report.txt
line=$(grep '^First mode' report.txt)
grep -qF "$line" "$readme"
