#!/bin/sh
# Prints the cutting list for 1,000 different parts at the largest quantity, and counts the parts
# that its cuts make and the sheets that they take.
set -e

awk 'BEGIN {
  printf "{\"parts\": ["
  for (row = 0; row < 1000; row++) {
    printf "%s{\"finished\": {\"length\": %d, \"width\": %d}, \"quantity\": 99999}",
      row ? "," : "", 200 + row * 37 % 1500, 80 + row * 53 % 600
  }
  print "]}"
}' > order.json

"$PROGRAM" order.json --print > list.txt

awk '
  /^Cutting list: / { quoted = $3; gsub(",", "", quoted) }
  /^Pattern / { repeats = $5; gsub(",", "", repeats); sheets += repeats }
  /→/ { for (i = 1; i <= NF; i++) if ($i ~ /^#/) made[substr($i, 2) + 0] += repeats }
  END {
    if (quoted + 0 != sheets) { print "it quoted " quoted " sheets, and cut " sheets; exit 1 }
    for (row = 1; row <= 1000; row++) {
      if (made[row] != 99999) { print "row " row " was made " made[row] " times"; exit 1 }
    }
  }
' list.txt
