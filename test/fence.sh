#!/bin/sh
# Prints the cutting list for 1,000 different small parts, which put thousands of cuts on a sheet.
# That's far too many for every order to be tried. Each pattern's number has to be right for its
# cuts, and the search still has to save half of the 3,154 settings of the layout's own order.
set -e

awk 'BEGIN {
  printf "{\"parts\": ["
  for (row = 0; row < 1000; row++) {
    printf "%s{\"finished\": {\"length\": %d, \"width\": %d}, \"quantity\": %d}",
      row ? "," : "", 10 + row * 37 % 53, 10 + row * 29 % 47, 1 + row % 4
  }
  print "]}"
}' > small.json

"$PROGRAM" small.json --print > small.txt

awk '
  /^Pattern / { patterns++; fence = ""; settings = 0 }
  /→/ { if ($8 != fence) settings++; fence = $8 }
  /^Fence settings: / {
    if ($3 != settings) { print "it says " $3 " settings, and has " settings; exit 1 }
    counted++; total += settings
  }
  END {
    if (counted != patterns) { print counted " of " patterns " patterns have a count"; exit 1 }
    if (total == 0 || total > 3154 / 2) { print "the fence is set " total " times"; exit 1 }
  }
' small.txt
