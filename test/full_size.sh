#!/bin/sh
# Runs the benchmark, which fails if a count or a rank is wrong among two million applicants.
set -e
program=$(mktemp)
trap 'rm -f "$program"' EXIT
stet build bench/main.stet -o "$program"
"$program"
