#!/bin/sh
# Cuts the power to a pretend disk, on which only what was synced is sure to survive. The plan swaps
# names between two folders, so the names can't show whether it has been applied.
set -e

top=$PWD
mkdir -p original/a original/b bin
printf 1 > original/a/x.jpg
printf 2 > original/b/x.jpg
printf 'path,album\na/x.jpg,b\nb/x.jpg,a\n' > listing.csv
echo 'into album  name stem' > script
"$PROGRAM" script listing.csv --out fresh

# This sync keeps the journal's lines if it's given the journal, and its name if it's given the top.
cat > bin/sync <<'END'
#!/bin/sh
for path; do
  case $path in
    ./.shootname-*) cp "$path" ../disk/lines ;;
    .) echo .shootname-* > ../disk/name ;;
  esac
done
END
chmod +x bin/sync
PATH="$top/bin:$PATH"

new_shoot() {
  cd "$top"
  rm -rf shoot plan disk
  cp -R original shoot
  cp -R fresh plan
  mkdir disk
  touch disk/lines disk/name
  cd shoot
}

lose_unsynced_records() {
  rm -f .shootname-* ../plan/progress
  case $(cat ../disk/name) in .shootname-[0-9a-f]*) cp ../disk/lines "$(cat ../disk/name)" ;; esac
}

expect_order() { [ "$(cat a/* b/*)" = "$1" ] || { echo "the order isn't $1"; exit 1; }; }

echo 'The power fails just after rename.sh has finished.'
new_shoot
sh ../plan/rename.sh
lose_unsynced_records
sh ../plan/rename.sh
expect_order 21
sh ../plan/undo.sh
expect_order 12
