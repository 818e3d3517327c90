#!/bin/sh
# Follows README.md's late card on real files, and then undoes both days. Each file holds its own
# time and camera, as a photo does.
set -e

cat > smith.shoot <<'END'
shift 1h if camera == "Nikon"
pin if matches(stem, "smith-*")
group all
group session split after 20m
into session.home ?? all.home ?? "{session.number:2}"
name all.slot ?? "smith-{all.index:4}"
END

take_photo() { mkdir -p "${1%/*}"; echo "2026-06-20 $2:00,$3" > "$1"; }

list_files() {
  echo path,time,camera
  for journal in .shootname-*; do
    if [ -f "$journal" ]; then echo "$journal,,"; fi
  done

  for file in */*; do echo "$file,$(cat "$file")"; done
}

# Makes the plan $1 and applies it. $2 files have to be pinned.
deliver() {
  list_files > "../$1.csv"
  "$PROGRAM" ../smith.shoot "../$1.csv" --out "../$1" 2> ../summary
  grep -qxF "Pinned files: $2." ../summary
  sh "../$1/rename.sh"
}

mkdir shoot
cd shoot
take_photo canon/IMG_1.CR3 12:00 Canon
take_photo nikon/DSC_1.NEF 11:10 Nikon
take_photo canon/IMG_2.CR3 15:00 Canon
deliver day1 0

take_photo fuji/F1.RAF 09:00 Fuji
take_photo fuji/F2.RAF 12:05 Fuji
take_photo fuji/F3.RAF 12:06 Fuji
take_photo fuji/F4.RAF 14:50 Fuji
list_files > ../before
deliver day2 3

cat > ../expected <<'END'
01/smith-0000_001.RAF,2026-06-20 09:00:00,Fuji
01/smith-0001.CR3,2026-06-20 12:00:00,Canon
01/smith-0001_001.RAF,2026-06-20 12:05:00,Fuji
01/smith-0001_002.RAF,2026-06-20 12:06:00,Fuji
01/smith-0002.NEF,2026-06-20 11:10:00,Nikon
02/smith-0002_001.RAF,2026-06-20 14:50:00,Fuji
02/smith-0003.CR3,2026-06-20 15:00:00,Canon
END
list_files | grep / | LC_ALL=C sort | diff ../expected -

# A third run finds nothing to do.
list_files | "$PROGRAM" ../smith.shoot - 2>&1 | grep -qxF 'The plan renames 0 of 9 files in 0 moves.'

sh ../day2/undo.sh
list_files | diff ../before -
sh ../day1/undo.sh
list_files | grep -v ^fuji/ | diff ../day1.csv -
