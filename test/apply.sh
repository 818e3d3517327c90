#!/bin/sh
# Runs the saved shell scripts on real files, each of which holds its own first name.
. "$(dirname "$0")/helpers.sh"

mkdir original
newline='
'
for name in 1.jpg 1.xmp 2.jpg 2.xmp '-n $(exit) "it'\''s" *\.jpg' "é${newline}.jpg" case.jpg; do
  printf %s "$name" > "original/$name"
done

cat > listing.csv <<'END'
path,title,album
1.jpg,2,
1.xmp,,
2.jpg,1,
2.xmp,,
"-n $(exit) ""it's"" *\.jpg",`kiss`,new/deep folder
"é
.jpg",-é,
case.jpg,CASE,
END
echo 'into album ?? folder  name title' > script
"$PROGRAM" script listing.csv --out fresh
moves=$(grep -c '^move [0-9]' fresh/rename.sh)

expect_original() {
  if [ -d new ]; then rmdir 'new/deep folder' new; fi
  diff -r . "$top/original"
}

expect_renamed() {
  [ "$(cat 1.jpg 1.xmp 2.jpg 2.xmp CASE.jpg)" = 2.jpg2.xmp1.jpg1.xmpcase.jpg ]
  [ "$(cat ./-é.jpg)" = "é${newline}.jpg" ]
  grep -q exit 'new/deep folder/`kiss`.jpg'
  [ "$(ls | wc -l)" -eq 7 ]
}

new_shoot_with_plan "Running a script twice, or the reverse first, does no harm."
expect_stop "no record" sh ../plan/undo.sh
expect_original
for _ in 1 2; do sh ../plan/rename.sh; expect_renamed; done
for _ in 1 2; do sh ../plan/undo.sh; expect_original; done

new_shoot_with_plan "Neither says that it's done if the files aren't where its records say."
sh ../plan/rename.sh
mv CASE.jpg case.jpg
expect_stop './CASE.jpg is missing' sh ../plan/rename.sh
mv case.jpg CASE.jpg
sh ../plan/undo.sh
mv case.jpg CASE.jpg
expect_stop './case.jpg is missing' sh ../plan/undo.sh
mv CASE.jpg case.jpg
expect_original

new_shoot_with_plan "A file that wasn't listed is not overwritten."
echo unlisted > ./-é.jpg
expect_stop 'is in the way' sh ../plan/rename.sh
[ "$(cat ./-é.jpg)" = unlisted ]
rm ./-é.jpg
sh ../plan/undo.sh
expect_original

# The second run that's tried meanwhile has to be turned away.
interrupt() {
  expect_stop 'if no other script is running' with_fault $call $moment race sh "../plan/$1"
}

# Wherever either script stops, each of them can finish.
for call in $(seq "$moves"); do
  for moment in before after; do
    new_shoot_with_plan "mv fails $moment move $call."
    interrupt rename.sh; sh ../plan/undo.sh; expect_original
    interrupt rename.sh; sh ../plan/rename.sh; expect_renamed
    interrupt undo.sh; sh ../plan/rename.sh; expect_renamed
    interrupt undo.sh; sh ../plan/undo.sh; expect_original
  done
done

# Both scripts point to the half and not the whole, and $2 finishes once the half is gone.
finish_after_half_a_move() {
  if run with_fault $call during fail sh "../plan/$1"; then fail "it should have stopped"; fi
  for script in rename.sh undo.sh; do
    expect_stop "stopped: $(cat ../half) may be an unfinished copy" sh ../plan/$script
  done

  rm "$(cat ../half)"
  sh "../plan/$2"
}

for call in $(seq "$moves"); do
  new_shoot_with_plan "mv fails during move $call."
  finish_after_half_a_move rename.sh undo.sh; expect_original
  finish_after_half_a_move rename.sh rename.sh; expect_renamed
  finish_after_half_a_move undo.sh rename.sh; expect_renamed
  finish_after_half_a_move undo.sh undo.sh; expect_original
done
