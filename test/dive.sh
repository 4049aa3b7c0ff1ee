#!/bin/sh
# In a built program, drawing stays quick after a deep dive.
set -eu

work=$(mktemp -d)
trap 'rm -rf "$work"' EXIT

stet build bench/dive.stet -o "$work/dive"
"$work/dive"
