#!/bin/sh
# Runs the README's example in a new program, as a user would, and compares what it prints.
set -e
package=$PWD
folder=$(mktemp -d)
trap 'rm -rf "$folder"' EXIT

block() { awk -v fence="\`\`\`$1" '/^```/ { inside = $0 == fence; next } inside' "$package/README.md"; }

stet new "$folder/office" tool empty
cd "$folder/office"
stet add "$package" admissions/rankings
block stet > src/main.stet
stet run src/main.stet > "$folder/printed"
block text | diff - "$folder/printed"
