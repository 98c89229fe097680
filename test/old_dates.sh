#!/bin/sh
# Times adding a million rows with old dates. A .stet script is built without optimizing, but the
# plain lists that it's timed against are always shifted by optimized code, so this builds it itself.
set -eu

folder=$(mktemp -d)
trap 'rm -rf "$folder"' EXIT
stet build slow/old_dates.stet -o "$folder/old_dates"
"$folder/old_dates"
