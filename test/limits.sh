#!/bin/sh
# Runs the example at sizes beyond each limit, which have to be refused within seconds.
set -u

example="$(dirname "$0")/../examples/living-room.json"
status=0

# Takes the words that the refusal has to have, the spans, the width, and any other sed command.
refused() {
  sed "s/\[4600\]/[$2]/; s/5600/$3/; ${4:-}" "$example" > job.json
  timeout 20 "$PROGRAM" job.json > report.txt 2> error.txt
  code=$?
  if [ $code -ne 2 ] || [ -s report.txt ] || ! grep -q "$1" error.txt; then
    echo "spans of $2 by $3 mm ${4:-}: exit $code, and not a refusal with '$1': $(cat error.txt)"
    status=1
  fi
}

cutoff() { echo "s/\"paces_hz\"/\"modes_up_to_hz\": $1, &/"; }

refused 'span.*15,000 mm' 46000 5600
refused 'span.*15,000 mm' 46000 56000
refused 'area.*1,000 m²' '15000, 15000, 10000' 25001 "$(cutoff 5)"
refused '"as designed".*500.*modes_up_to_hz' '5000, 5000, 5000, 5000, 5000' 38000

# The floor as designed is within the limit, and would take far longer than this to solve.
refused '"260 mm joists".*500' '5000, 5000, 5000, 5000' 35000 's/"joist_depth_mm": 260 }/"joist_depth_mm": 100 }/'

# Closer joists have more modes, which are counted on the option's own grid.
refused '"260 mm joists".*500' '5000, 5000, 5000, 5000' 30000 's/"joist_depth_mm": 260 }/"joist_spacing_mm": 400 }/'

# Its first mode is above the cutoff, and over 500 lie below twice that.
refused '"as designed".*500' "$(printf '2000, %.0s' $(seq 15))2000" 31000 "$(cutoff 1)"

# Everything is a film of 1 mm with next to no stiffness, so its own grid would take over 12 GB. The
# deeper joists get 10 mm, or they would be refused for changing nothing.
film='s/\(_n_mm2\|depth_mm\|thickness_mm\)": [0-9]*/\1": 1/g; s/"joist_depth_mm": 1/&0/'
refused '"as designed".*500' '5000, 5000, 5000, 5000, 5000' 38000 "$film"

exit $status
