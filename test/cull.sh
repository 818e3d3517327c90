#!/bin/sh
# Deletes photos after a renaming, and undoes it without them. Each file holds its first name.
. "$(dirname "$0")/helpers.sh"

echo 'group all name "s-{all.index}"' > script

# expect_done_without MISSING COMMAND...
expect_done_without() {
  count=$1
  shift
  run "$@" || fail "it stopped"
  grep -qx "Done. Moves made: [0-9]*. Files missing: $count." ../output || fail "it miscounts"
}

# The shoot has just these files, even hidden ones, and each has its own first name.
expect_only() {
  [ "$(echo $(ls -A | LC_ALL=C sort))" = "$*" ] || fail "the files are: $(ls -A)"
  for name; do [ "$(cat "$name")" = "$name" ] || fail "$name is another photo"; done
}

new_shoot 'One of four photos is deleted'
add_photos a.jpg b.jpg c.jpg d.jpg
apply plan a.jpg b.jpg c.jpg d.jpg
rm s-3.jpg
expect_stop './s-3.jpg is missing' sh ../plan/undo.sh
take_advice
expect_done_without 1 eval "$advice"
expect_only a.jpg b.jpg d.jpg

# A second undo has nothing to move, and no advice to give.
expect_stop './c.jpg is missing' sh ../plan/undo.sh
! grep -q 'go on with' ../errors || fail "there's nothing to go on with"
eval "$advice" | grep -q '^Nothing was moved' || fail "it should have found no journal"

new_shoot 'rename.sh still stops, and undo.sh can go on from there'
add_photos a.jpg b.jpg c.jpg
list_in_order a.jpg b.jpg c.jpg | make_plan plan
rm b.jpg
expect_stop './b.jpg is missing' sh ../plan/rename.sh
! grep -q 'go on with' ../errors || fail "rename.sh offers to go on"
expect_stop "isn't an option" sh ../plan/rename.sh --skip-missing
expect_stop './b.jpg is missing' sh ../plan/undo.sh
take_advice
expect_done_without 1 eval "$advice"
expect_only a.jpg c.jpg

new_shoot "A new file is never overwritten, and one with a deleted photo's name is left alone"
add_photos a.jpg b.jpg c.jpg
apply plan a.jpg b.jpg c.jpg
rm s-3.jpg
echo new > b.jpg
echo c.jpg > c.jpg
for _ in 1 2; do expect_stop './b.jpg is in the way' sh ../plan/undo.sh --skip-missing; done
[ "$(cat b.jpg)" = new ] || fail "it was overwritten"
rm b.jpg
expect_done_without 1 sh ../plan/undo.sh --skip-missing
expect_only a.jpg b.jpg c.jpg

new_shoot "A new file with a temporary name isn't taken for the deleted photo"
add_photos s-2.jpg s-1.jpg
apply plan s-2.jpg s-1.jpg
rm s-1.jpg s-2.jpg
echo new > shootname-1.tmp
expect_stop './shootname-1.tmp is in the way' sh ../plan/undo.sh --skip-missing
rm shootname-1.tmp
expect_done_without 2 sh ../plan/undo.sh --skip-missing
expect_only

new_shoot 'Going on waits for a later plan, and each plan can go on in its turn'
add_photos a.jpg b.jpg c.jpg
apply first a.jpg b.jpg c.jpg
apply second s-3.jpg s-2.jpg s-1.jpg
rm s-1.jpg
expect_stop 'a later plan' sh ../first/undo.sh --skip-missing
expect_done_without 1 sh ../second/undo.sh --skip-missing
expect_done_without 1 sh ../first/undo.sh --skip-missing
expect_only a.jpg b.jpg

new_shoot 'Each piece of advice keeps the one before'
add_photos a.jpg b.jpg
apply first a.jpg b.jpg
mkdir day2
add_photos day2/x.jpg
apply second day2/x.jpg
rm s-2.jpg
expect_stop 'a later plan' sh ../first/undo.sh
take_advice
expect_stop './s-2.jpg is missing' eval "$advice"
take_advice
expect_done_without 1 eval "$advice"
[ "$(echo *.jpg day2/*)" = 'a.jpg day2/s-1.jpg' ] || fail "the names are wrong"

# interrupt_by_chance SCRIPT OPTION... It may also finish, or stop at a missing file.
interrupt_by_chance() {
  draw 1 2 3 4 5
  call=$drawn
  draw before after
  run with_fault $call $drawn fail $shell "$@" || true
}

first_names() { find . -type f ! -name '.*' -exec cat {} + | LC_ALL=C sort; }

# Deletes each photo by chance, whatever it's called by now.
cull() {
  for name in $(ls); do
    draw keep keep keep keep delete
    if [ $drawn = delete ]; then rm $name; fi
  done
}

# The drawn plans have swaps, longer cycles, chains and changes of case. Photos are deleted after
# the renaming, and between interrupted runs, even while they have temporary names.
for seed in $(seq 100); do
  new_shoot "Seed $seed"
  use_seed $seed
  names=
  for number in 1 2 3 4 5 6; do
    draw s s s s S x
    name=$drawn-$number.jpg
    draw "$name $names" "$names $name"
    names=$drawn
  done

  add_photos $names
  apply plan $names
  moved=$(sed '1d; s/,.*//' ../plan/rename.csv | grep -v '\.tmp$' || true)
  cull
  for _ in 1 2 3; do
    draw 'undo.sh --skip-missing' 'undo.sh --skip-missing' undo.sh rename.sh
    photos=$(first_names)
    interrupt_by_chance ../plan/$drawn
    [ "$(first_names)" = "$photos" ] || fail "a file is lost, or was added"
    [ -e .shootname-* ] || break
    cull
  done

  photos=$(first_names)
  missing=$(echo "$moved" | grep -cvxF "$photos" || true)
  if [ -e .shootname-* ]; then
    expect_done_without $missing $shell ../plan/undo.sh --skip-missing
  fi
  expect_only $photos
done

new_shoot 'Thousands are deleted, and one step goes on without them'
{ echo path; seq -f %g.jpg 3000; } | make_plan plan

# This is how rename.sh would have left the shoot, but for the cull.
for number in 1 1500 3000; do echo $number.jpg > s-$number.jpg; done
echo 3000 > "$(journal_of plan)"
expect_stop './s-2999.jpg is missing' sh ../plan/undo.sh
take_advice
expect_done_without 2997 eval "$advice"
expect_only 1.jpg 1500.jpg 3000.jpg
