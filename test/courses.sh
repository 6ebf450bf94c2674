#!/bin/sh
# Runs the benchmark of courses, which fails if an answer is wrong among two million applicants.
set -e
program=$(mktemp)
trap 'rm -f "$program"' EXIT
stet build bench/courses.stet -o "$program"
"$program"
