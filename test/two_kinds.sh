#!/bin/sh
# Prints the cutting list for 1,000 rows of sides and tops at the largest quantity. They go three to
# a sheet, and every row has to be made in full.
set -e

awk 'BEGIN {
  printf "{\"parts\": ["
  for (row = 0; row < 1000; row++) {
    printf "%s{\"finished\": {\"length\": %d, \"width\": %d}, \"quantity\": 99999}",
      row ? "," : "", row % 2 ? 1430 : 1000, row % 2 ? 520 : 630
  }
  print "]}"
}' > kinds.json

"$PROGRAM" kinds.json --print > kinds.txt

awk '
  /^Cutting list: / { quoted = $3 }
  /^Pattern / { repeats = $5; gsub(",", "", repeats); sheets += repeats }
  /→/ { for (i = 1; i <= NF; i++) if ($i ~ /^#/) made[substr($i, 2) + 0] += repeats }
  END {
    if (quoted != "33,333,000" || sheets != 33333000) {
      print "it quoted " quoted " sheets, and cut " sheets; exit 1
    }
    for (row = 1; row <= 1000; row++) {
      if (made[row] != 99999) { print "row " row " was made " made[row] " times"; exit 1 }
    }
  }
' kinds.txt
