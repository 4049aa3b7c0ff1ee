#!/bin/sh
# A stranger's edge costs no more than README.md says, in a built program.
set -eu

work=$(mktemp -d)
trap 'rm -rf "$work"' EXIT

stet build bench/scattered.stet -o "$work/scattered"

grep -q 'up to a second and 70 MB' README.md
cost=$("$work/scattered" 1000 1000)
echo "$cost" | awk '{ print $1 " s and " $2 " MB"; exit $1 > 1 || $2 > 70 }'
