#!/bin/sh
# Plans for 100,000 files, in the ways that would be slow if any step compared every pair.
set -e

awk 'BEGIN {
  print "path,time"
  for (i = 1; i <= 50000; i++) {
    printf "%d.cr3,2026-06-20 %02d:%02d:%02d\n%d.xmp,\n", i, i / 3600, i / 60 % 60, i % 60, i
  }
}' > listing.csv

expect_totals() {
  echo "$1" > script
  "$PROGRAM" script listing.csv > plan 2> totals || { cat totals; exit 1; }
  echo "The plan renames $2." | diff - totals
}

# Every name collides.
expect_totals 'name "x" fallback "{name}-{attempt}"' '100,000 of 100,000 files in 100,000 moves'
grep -q ' 50000.xmp  *->  x-50000.xmp$' plan

# Every shot swaps with another.
expect_totals 'group all name "{50001 - all.index}"' '100,000 of 100,000 files in 150,000 moves'

# The raw files make one long cycle, and their sidecars another.
expect_totals 'group all name "{all.index % 50000 + 1}"' '100,000 of 100,000 files in 100,002 moves'

# A script that another program wrote has a million operators in a row.
printf 'path\na.jpg\n' > listing.csv
expect_totals "name \"{0$(awk 'BEGIN { for (i = 0; i < 1000000; i++) printf "+1" }')}\"" \
  '1 of 1 file in 1 move'
grep -q ' 1000000.jpg$' plan
