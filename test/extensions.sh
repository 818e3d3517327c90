#!/bin/sh
# Follows README.md's `extension` statements on real files, and then undoes them. Each file holds
# its old name.
set -e

cat > lab.shoot <<'END'
group all
extension "jpg" for "jpeg", "jpe"
extension "cr3"
name "smith-{all.index:4}"
END

mkdir shoot
cd shoot
echo path > ../listing.csv
for file in a.JPEG a.JPEG.xmp b.CR3 b.JPG c.JPE d.NEF smith-0005.JPG; do
  echo $file > $file
  echo $file >> ../listing.csv
done
cp -R . ../original

"$PROGRAM" ../lab.shoot ../listing.csv --out ../plan 2> ../totals
echo 'The plan renames 7 of 7 files in 8 moves.' | diff - ../totals
sh ../plan/rename.sh

cat > ../expected <<'END'
smith-0001.jpg.xmp:a.JPEG.xmp
smith-0001.jpg:a.JPEG
smith-0002.cr3:b.CR3
smith-0002.jpg:b.JPG
smith-0003.jpg:c.JPE
smith-0004.NEF:d.NEF
smith-0005.jpg:smith-0005.JPG
END
grep . * | LC_ALL=C sort | diff ../expected -

sh ../plan/undo.sh
diff -r . ../original
