#!/bin/sh
# Runs the README's example, and compares the whole report with the one that is kept beside it.
set -eu

examples="$(dirname "$0")/../examples"
"$PROGRAM" "$examples/living-room.json" > report.txt
diff "$examples/living-room.txt" report.txt
