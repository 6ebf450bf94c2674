#!/bin/sh
# Runs a season of each shape. The digests are of the answers that the first, untuned version gave.
set -e
program=$(mktemp)
trap 'rm -f "$program"' EXIT
stet build bench/season.stet -o "$program"

check() {
  output=$("$program" "$1")
  echo "$output"
  echo "$output" | grep -qx "digest $2"
}

check usual 37701052268e0d4b
check tiny e4f1e6f5c0e0330e
check wide 642ca90c39ef6a19
check tied 443b6879e0c48531
