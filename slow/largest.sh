#!/bin/sh
# Runs floors at the size limits, which takes a few minutes. Set PROGRAM to the built program.
set -eu

example="$(dirname "$0")/../examples/living-room.json"
floor_limits='s/"paces_hz"/"floor_limits": { "min_first_mode_hz": 6, "max_sag_1kn_mm": 0.5 }, &/'

# The example's five options on 20 m by 30 m.
sed 's/\[4600\]/[5000, 5000, 5000, 5000]/; s/5600/30000/' "$example" |
  sed "$floor_limits" | "$PROGRAM" - | grep '^The cheapest improvement that passes'

# With no stairs, this floor has exactly 500 modes below its cutoff.
sed 's/\[4600\]/[5000, 5000, 5000, 5000]/; s/5600/36251/; s/"openings": .*/"openings": []/
  s/"paces_hz"/"modes_up_to_hz": 79.7, &/' "$example" |
  sed "$floor_limits" | "$PROGRAM" - | grep ' 500 modes retained'

# Exactly 1,000 m², with spans of exactly 15 m, and the deeper joists at 300 mm centres.
sed 's/\[4600\]/[15000, 15000, 10000]/; s/5600/25000/; s/"paces_hz"/"modes_up_to_hz": 20, &/
  s/"joist_depth_mm": 260 }/"joist_spacing_mm": 300, &/' "$example" |
  sed "$floor_limits" | "$PROGRAM" - | grep '^as designed: '
