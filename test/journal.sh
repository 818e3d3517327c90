#!/bin/sh
# Loses, copies and damages what the shell scripts remember. The plan only swaps names, so the disk
# looks the same whether or not it has been applied.
. "$(dirname "$0")/helpers.sh"

mkdir original
for name in 1 2 3; do printf $name > original/$name.jpg; done
printf 'path\n1.jpg\n2.jpg\n3.jpg\n' > listing.csv
echo 'group all name "{4 - all.index}"' > script
"$PROGRAM" script listing.csv --out fresh

# scene DESCRIPTION
scene() {
  new_shoot_with_plan "$1"
  cp -R "$top/fresh" ../copy
}

expect_order() { [ "$(cat 1.jpg 2.jpg 3.jpg)" = "$1" ] || fail "the order isn't $1"; }

# expect_done SCRIPT MOVES ORDER OPTION...
expect_done() {
  path=../$1 moves=$2 expected=$3
  shift 3
  run sh "$path" "$@" || fail "it stopped"
  echo "Done. Moves made: $moves." | cmp -s - ../output || fail "it should have made $moves moves"
  expect_order "$expected"
}

scene 'The reverse works without the file progress, and leaves nothing behind.'
expect_done plan/rename.sh 3 321
rm ../plan/progress
expect_done plan/undo.sh 3 123
diff -r . "$top/original"

scene "A copy of the plan that was made beforehand doesn't swap the files again."
expect_done plan/rename.sh 3 321
expect_done copy/rename.sh 0 321
expect_done copy/undo.sh 3 123

scene 'Neither script guesses if the journal is lost, and the advice for that works.'
expect_done plan/rename.sh 3 321
journal=$(echo .shootname-*)
rm "$journal"
expect_stop "$journal is missing" sh ../plan/rename.sh
expect_order 321
expect_stop "$journal is missing" sh ../plan/undo.sh
expect_order 321
cp ../plan/progress "$journal"
expect_done plan/undo.sh 3 123

scene "The reverse doesn't guess if both records are lost, and the advice for that works."
expect_done plan/rename.sh 3 321
rm "$journal"
expect_stop "printf '%s\\n' after 3 > ./$journal" sh ../copy/undo.sh
expect_order 321
printf '%s\n' after 3 > "$journal"
expect_done copy/undo.sh 3 123

scene "A copy that was undone earlier doesn't vouch for the names, and its advice works."
expect_done plan/rename.sh 3 321
expect_done plan/undo.sh 3 123
expect_done copy/rename.sh 3 321
rm "$journal"
sh ../plan/undo.sh | tee ../output
grep -q '^Nothing was moved' ../output
grep -qF "copy its progress to ./$journal" ../output
cp ../copy/progress "$journal"
expect_done plan/undo.sh 3 123

scene "A backup of the shoot isn't taken for the one that was renamed."
expect_done plan/rename.sh 3 321
cp -R "$top/original" ../backup
cd ../backup
expect_stop "$journal is missing" sh ../plan/undo.sh
expect_order 123
expect_stop "$journal is missing" sh ../plan/rename.sh
expect_order 123
rm ../plan/progress
expect_done plan/rename.sh 3 321

scene 'A later plan with the same moves has a journal of its own.'
expect_done plan/rename.sh 3 321
list_top_folder | make_plan later
expect_done later/rename.sh 3 123
expect_done later/undo.sh 3 321
expect_done plan/undo.sh 3 123

scene "A plan isn't undone while a later one is in effect."
echo 'group all name "{all.index % 3 + 1}"' > ../rotate
expect_done plan/rename.sh 3 321
list_top_folder | make_plan rotation ../rotate
expect_done rotation/rename.sh 4 132
expect_stop 'a later plan' sh ../plan/undo.sh
expect_order 132
expect_done rotation/undo.sh 4 321
expect_done plan/undo.sh 3 123

scene 'A later plan for other files is waited for too, and the advice for that works.'
mkdir video
touch video/clip.mov
printf 'path\nvideo/clip.mov\n' | make_plan unrelated
expect_done unrelated/rename.sh 1 123
earlier=$(echo .shootname-*)
list_top_folder | make_plan on_top
expect_done on_top/rename.sh 3 321
later=$(grep -lF "$earlier" .shootname-*)
expect_stop "sh ../unrelated/undo.sh --despite ./$later" sh ../unrelated/undo.sh
expect_order 321
expect_done unrelated/undo.sh 1 321 --despite "./$later"
expect_done on_top/rename.sh 0 321
expect_done on_top/undo.sh 3 123

scene "A second plan from the old listing doesn't start until the first is undone."
cat > ../times.csv <<'END'
path,time,camera
1.jpg,2026-06-20 12:00:00,Nikon
2.jpg,2026-06-20 12:30:00,
3.jpg,2026-06-20 13:30:00,
END
for hours in 1h 2h; do
  echo "shift $hours if camera == \"Nikon\"  group all  name \"{all.index}\"" > ../shift
  make_plan $hours ../shift < ../times.csv
done
expect_done 1h/rename.sh 3 213
expect_stop "$(echo .shootname-*)" sh ../2h/rename.sh
expect_order 213
expect_done 1h/undo.sh 3 123
expect_done 2h/rename.sh 4 231

scene "Only the top folder's journals count, and their names are taken as they are."
odd='.shootname-1 (it'\''s a * copy)'
mkdir card .shootname-folder
touch "$odd" card/.shootname-2 .shootname-folder/.a .DS_Store
printf '%s\n' path 1.jpg 2.jpg 3.jpg "./$odd" gone/.shootname-3 .shootname-folder/.a .gone |
  make_plan odd
mv "$odd" .shootname-1
expect_stop "./$odd was listed, but has gone" sh ../odd/rename.sh
expect_order 123
expect_stop "./.shootname-1 is here, but wasn't listed" sh ../odd/rename.sh
expect_order 123
mv .shootname-1 "$odd"
expect_done odd/rename.sh 3 321

scene "An empty journal of its own, as a power cut can leave, doesn't excuse a plan from the check."
touch "$journal" .shootname-1
expect_stop './.shootname-1 is here' sh ../plan/rename.sh
expect_order 123
rm .shootname-1
expect_done plan/rename.sh 3 321

scene "After half a move to another disk, the photo isn't called the file that's in the way."
echo '0 to 1' > "$journal"
: > shootname-1.tmp
expect_stop './shootname-1.tmp may be an unfinished copy of ./3.jpg' sh ../plan/undo.sh
expect_order 123
rm shootname-1.tmp
expect_done plan/undo.sh 0 123

scene "A damaged journal isn't followed."
expect_done plan/rename.sh 3 321
printf 0 >> "$journal"
expect_stop 'unfinished line' sh ../plan/rename.sh
expect_order 321
for line in 4 '0 to 3' words ''; do
  echo "$line" > "$journal"
  expect_stop 'is damaged' sh ../plan/rename.sh
  expect_order 321
  expect_stop 'is damaged' sh ../plan/undo.sh
  expect_order 321
done

scene 'A plan with no moves is done either way, and needs no record for that.'
echo 'name stem' > ../same_names
list_top_folder | make_plan idle ../same_names
expect_done idle/undo.sh 0 123
expect_done idle/rename.sh 0 123
diff -r . "$top/original"

scene "The records keep the form that saved plans rely on."
expect_done plan/rename.sh 3 321
echo 'name "x"' > ../one_name
list_in_order 1.jpg | make_plan next ../one_name
run sh ../next/rename.sh || fail "it stopped"
printf '%s\n' "after ./$journal" 0 '0 to 1' 1 1 > ../expected
diff ../expected "$(journal_of next)"
rm x.jpg
echo new > 1.jpg
run sh ../next/undo.sh --skip-missing || fail "it stopped"
printf '%s\n' '0 replaced' 0 | cat ../expected - | diff - ../next/progress

scene 'Of several copies that run at once, only one makes the moves.'
for number in 1 2 3 4 5 6; do cp -R "$top/fresh" ../racer$number; done
for number in 1 2 3 4 5 6; do sh ../racer$number/rename.sh > ../racer$number/output 2>&1 & done
wait
[ "$(cat ../racer*/output | grep -c 'Moves made: [^0]')" = 1 ]
expect_done plan/undo.sh 3 123

# Loses the journal, and tries to undo from each copy.
expect_no_false_done() {
  for script in plan/undo.sh copy/undo.sh; do
    rm -f "$journal"
    order=$(cat 1.jpg 2.jpg 3.jpg)
    if sh "../$script" 2>&1 | grep '^Done'; then expect_order 123; fi
    expect_order "$order"
  done
}

runs='plan/rename.sh plan/undo.sh copy/rename.sh copy/undo.sh'
for second in '' $runs; do
  for third in $runs; do
    scene "With no journal, \"Done\" means the old names, after: plan/rename.sh $second $third"
    for script in plan/rename.sh $second $third; do sh "../$script" > ../output 2>&1 || true; done
    expect_no_false_done
  done
done
