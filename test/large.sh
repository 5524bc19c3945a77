#!/bin/sh
# Runs a whole well, and a very wide ring, through the built program.
set -eu

# 5 km of 60 feelers, with a ring every 2.5 mm. One reading of the 120 million is past the limit.
well() {
  awk 'BEGIN {
    for (feeler = 1; feeler < 60; feeler++) sound = sound ",78.51"
    for (ring = 0; ring < 2000000; ring++)
      printf "%.4f%s,%s\n", ring / 400, sound, ring == 1234567 ? "76.49" : "78.49"
  }'
}

well | "$PROGRAM" - --normal 78.5 --warn 2 --out well > listing

[ "$(ls well | wc -l)" -eq 500 ]
grep -v ' 0 marks' listing > marked
echo 'page-0309.png: depth 3080 to 3089.9975, 1 mark, 1 hidden' | diff - marked

# Only that page and the last are saved, and the other 498 are listed as skipped.
well | "$PROGRAM" - --normal 78.5 --warn 2 --out damage --damage-only > shorter

sed '$!s/^page-.*: \(depth .*\), 0 marks, 0 hidden$/skipped: \1, no damage/' listing | diff - shorter
[ "$(ls -A damage | wc -l)" -eq 2 ]
cmp well/page-0309.png damage/page-0309.png
cmp well/page-0500.png damage/page-0500.png

awk 'BEGIN {
  for (ring = 0; ring < 100; ring++) {
    printf "%d", ring
    for (feeler = 1; feeler <= 20000; feeler++) printf " %d", feeler == ring * 200 ? 53 : 50
    print ""
  }
}' | "$PROGRAM" - --normal 50 --warn 2 --step 1 --out wide > listing

echo 'page-0001.png: depth 0 to 99, 99 marks, 0 hidden' | diff - listing

# The same as LAS, with a missing reading after each pit, and half of the feelers ignored.
awk 'BEGIN {
  print "~W\nNULL. -1 :\n~C\nDEPT.M :"
  for (feeler = 1; feeler <= 20000; feeler++) print "R" feeler ".MM :"
  print "~A"
  for (ring = 0; ring < 100; ring++) {
    printf "%d", ring
    for (feeler = 1; feeler <= 20000; feeler++)
      printf " %d", feeler == ring * 200 ? 53 : feeler == ring * 200 + 1 ? -1 : 50
    print ""
  }
}' | "$PROGRAM" - --normal 50 --warn 2 --step 1 --out field --las R --ignore "$(seq -s , 10000)" \
  > listing

echo 'page-0001.png: depth 0 to 99, 49 marks, 0 hidden, 50 incomplete' | diff - listing
