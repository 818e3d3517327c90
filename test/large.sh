#!/bin/sh
# Plans for 100,000 files, in the ways that would be slow if any step compared every pair.
set -e

awk 'BEGIN {
  print "path,time"
  for (i = 1; i <= 50000; i++) {
    printf "%d.cr3,2026-06-20 %02d:%02d:%02d\n%d.xmp,\n", i, i / 3600, i / 60 % 60, i % 60, i
  }
}' > listing.csv

expect_totals() {
  echo "$1" > script
  "$PROGRAM" script listing.csv > plan 2> totals || { cat totals; exit 1; }
  echo "The plan renames $2." | diff - totals
}

# Every name collides.
expect_totals 'name "x" fallback "{name}-{attempt}"' '100,000 of 100,000 files in 100,000 moves'
grep -q ' 50000.xmp  *->  x-50000.xmp$' plan

# Every shot swaps with another.
expect_totals 'group all name "{50001 - all.index}"' '100,000 of 100,000 files in 150,000 moves'

# The raw files make one long cycle, and their sidecars another.
expect_totals 'group all name "{all.index % 50000 + 1}"' '100,000 of 100,000 files in 100,002 moves'

# Only the extensions change. The sidecars' change just in case, so each needs a temporary name.
expect_totals 'extension "raw" for "CR3"  extension "XMP"  name stem' \
  '100,000 of 100,000 files in 150,000 moves'
grep -q ' 50000.cr3  *->  50000.raw$' plan

# Every other shot of the first half is pinned, which leaves many short runs and one long one.
echo 'pin if number(stem) % 2 == 0 and number(stem) <= 25000  group all  name all.slot' > script
"$PROGRAM" script listing.csv > plan 2> totals || { cat totals; exit 1; }
printf 'Pinned files: 25,000.\nThe plan renames 75,000 of 100,000 files in 75,000 moves.\n' |
  diff - totals
grep -q ' 50000.xmp  *->  25000_25000.xmp$' plan

# The same shoot is from a Mac, with a hidden twin for each raw file and a rating in some sidecars.
awk -F, -v accent="$(printf '\314\201')" 'NR == 1 { print $0 ",rating"; next }
/cr3/ { print "._" $1 ",,"; print "cafe" accent $0 ",0"; next }
{ print "cafe" accent $0 "," $1 % 10 }' listing.csv > mac.csv
mv mac.csv listing.csv
expect_totals 'keep if rating == "5" or stem == "café1"  name replace(stem, "é", "e-")' \
  '89,998 of 150,000 files in 89,998 moves'
grep -q '50000.xmp  *->  cafe-50000.xmp$' plan

# A script that another program wrote has a million operators in a row.
printf 'path\na.jpg\n' > listing.csv
expect_totals "name \"{0$(awk 'BEGIN { for (i = 0; i < 1000000; i++) printf "+1" }')}\"" \
  '1 of 1 file in 1 move'
grep -q ' 1000000.jpg$' plan
