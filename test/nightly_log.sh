#!/bin/sh
# Times adding rows night by night. A .stet script is built without optimizing, but the plain lists
# that it's timed against are always shifted by optimized code, so this builds the program itself.
set -eu

folder=$(mktemp -d)
trap 'rm -rf "$folder"' EXIT
stet build slow/nightly_log.stet -o "$folder/nightly_log"
"$folder/nightly_log"
