#!/bin/sh
# Plans a lattice of 201 by 201 crossing strokes, which cuts out 40,000 large islands.
set -eu

awk 'BEGIN {
  printf "{\"bridge_width\": 2, \"openings\": ["
  for (at = 0; at <= 10000; at += 50) {
    printf "%s{\"outline\": [[%d,0],[%d,0],[%d,10005],[%d,10005]]},", at ? "," : "", at, at + 5, at + 5, at
    printf "{\"outline\": [[0,%d],[0,%d],[10005,%d],[10005,%d]]}", at, at + 5, at + 5, at
  }
  print "]}"
}' > lattice.json

"$PROGRAM" lattice.json > out
[ "$(grep -c 'area 2025: supported$' out)" = 40000 ]

# Each bridge is 2 wide and crosses a stroke of 5.
bridges=$(grep -c ', length 5,' out)
grep -qx "  lost: $((bridges * 10))" out
