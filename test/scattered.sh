#!/bin/sh
# A stranger's edge costs no more than README.md says, in a built program.
set -eu

work=$(mktemp -d)
trap 'rm -rf "$work"' EXIT

stet build bench/scattered.stet -o "$work/scattered"

# Each row of the table begins with the pieces in the ends and in the camera, and ends with the time
# and memory to allow for.
sed -n 's/^| \([0-9]*\) | \([0-9]*\) |.* \([0-9.]*\) s and \([0-9]*\) MB |$/\1 \2 \3 \4/p' README.md \
  > "$work/rows"
test "$(wc -l < "$work/rows")" -eq "$(grep -c '^| [0-9]' README.md)"
grep -q '^1000 1000 ' "$work/rows"

# A zoom of 2^32 splits each piece in two on its way to the screen, which costs the most.
status=0
while read -r ends camera seconds megabytes; do
  for zoom in 0 32; do
    cost=$("$work/scattered" "$ends" "$camera" $zoom)
    echo "$ends in the ends, $camera in the camera, zoom $zoom: ${cost% *} s and ${cost#* } MB"
    echo "$cost $seconds $megabytes" | awk '{ exit $1 > $3 || $2 > $4 }' || {
      echo "  README.md says $seconds s and $megabytes MB"
      status=1
    }
  done
done < "$work/rows"
exit $status
