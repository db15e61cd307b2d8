#!/bin/sh
# Prints the cutting list for nine materials, each with 1,000 different parts at the largest
# quantity. Every part has to be cut from its own material, and every material's sheets to add up.
set -e

awk 'BEGIN {
  printf "{\"stet_version\": 2, \"materials\": ["
  for (m = 0; m < 9; m++) printf "%s{\"name\": \"M%d\"}", m ? "," : "", m
  printf "], \"parts\": ["
  for (row = 0; row < 9000; row++) {
    printf "%s{\"finished\": {\"length\": %d, \"width\": %d}, \"quantity\": 99999, \"material\": %d}",
      row ? "," : "", 200 + row * 37 % 1499, 80 + row * 53 % 601, row % 9
  }
  print "]}"
}' > materials.json

"$PROGRAM" materials.json --print > materials.txt

awk '
  function number(text) { gsub(",", "", text); return text + 0 }
  /^Cutting list: / { total = number($3) }
  /^Material / { quoted[number($2) - 1] = number($4) }
  /^Pattern / { repeats = number($5); m = substr($8, 2) + 0; sheets[m] += repeats }
  /→/ { for (i = 1; i <= NF; i++) if ($i ~ /^#/) made[substr($i, 2) - 1, m] += repeats }
  END {
    for (m = 0; m < 9; m++) {
      if (quoted[m] != sheets[m]) { print "M" m ": quoted " quoted[m] ", and cut " sheets[m]; exit 1 }
      total -= sheets[m]
    }
    if (total != 0) { print "the total is out by " total; exit 1 }
    for (row = 0; row < 9000; row++) for (m = 0; m < 9; m++) {
      if (made[row, m] != (m == row % 9 ? 99999 : 0)) {
        print "row " row + 1 " was made " made[row, m] " times from M" m; exit 1
      }
    }
  }
' materials.txt
