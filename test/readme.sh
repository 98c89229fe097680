#!/bin/sh
# Runs each program in README.md, and compares what it prints with the block of text that follows it.
. test/helpers/importing.sh

awk '
  /^```stet$/ { count += 1; file = "example" count ".program"; next }
  /^```text$/ { file = "example" count ".printed"; next }
  /^```/ { file = ""; next }
  file != "" { print > file }
' "$package/README.md"

for program in example*.program; do
  cp "$program" src/main.stet
  stet run > printed
  diff "${program%.program}.printed" printed
done
