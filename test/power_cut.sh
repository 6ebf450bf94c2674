#!/bin/sh
# A run that cuts the power peaks at no more than twice the memory of one that resumes the disk.
set -e
program=$(mktemp)
trap 'rm -f "$program"' EXIT
stet build bench/power_cut.stet -o "$program"

resumed=$("$program" resume)
cut=$("$program" cut)
echo "peak bytes: $resumed resumed, $cut cut"
[ "$cut" -le $((2 * resumed)) ]
