#!/bin/sh
# Loses, copies and damages what the shell scripts remember. The plan only swaps names, so the disk
# looks the same whether or not it has been applied.
set -e

mkdir original
for name in 1 2 3; do printf $name > original/$name.jpg; done
printf 'path\n1.jpg\n2.jpg\n3.jpg\n' > listing.csv
echo 'group all name "{4 - all.index}"' > script
"$PROGRAM" script listing.csv --out fresh
top=$PWD

scene() {
  echo "$1"
  cd "$top"
  rm -rf shoot plan copy
  cp -R original shoot
  cp -R fresh plan
  cp -R fresh copy
  cd shoot
}

# plan_again SCRIPT FOLDER. The new listing has the photos and any journals.
plan_again() { { echo path; ls -Ap | grep -v /; } | "$PROGRAM" "../$1" - --out "../$2"; }

expect_order() { [ "$(cat 1.jpg 2.jpg 3.jpg)" = "$1" ] || { echo "the order isn't $1"; exit 1; }; }

# expect_done SCRIPT MOVES ORDER OPTION...
expect_done() {
  path=../$1 moves=$2 expected=$3
  shift 3
  sh "$path" "$@" > ../output
  echo "Done. Moves made: $moves." | diff - ../output
  expect_order "$expected"
}

# expect_stop SCRIPT MESSAGE ORDER
expect_stop() {
  if sh "../$1" > ../output 2> ../errors; then echo "$1 should have stopped"; exit 1; fi
  grep -F "$2" ../errors
  [ ! -s ../output ]
  expect_order "$3"
}

scene 'The reverse works without the file progress, and leaves nothing behind.'
expect_done plan/rename.sh 3 321
rm ../plan/progress
expect_done plan/undo.sh 3 123
diff -r . ../original

scene "A copy of the plan that was made beforehand doesn't swap the files again."
expect_done plan/rename.sh 3 321
expect_done copy/rename.sh 0 321
expect_done copy/undo.sh 3 123

scene 'Neither script guesses if the journal is lost, and the advice for that works.'
expect_done plan/rename.sh 3 321
journal=$(echo .shootname-*)
rm "$journal"
expect_stop plan/rename.sh "$journal is missing" 321
expect_stop plan/undo.sh "$journal is missing" 321
cp ../plan/progress "$journal"
expect_done plan/undo.sh 3 123

scene "The reverse doesn't guess if both records are lost, and the advice for that works."
expect_done plan/rename.sh 3 321
rm "$journal"
expect_stop copy/undo.sh "printf '%s\\n' after 3 > ./$journal" 321
printf '%s\n' after 3 > "$journal"
expect_done copy/undo.sh 3 123

scene "A copy that was undone earlier doesn't vouch for the names, and its advice works."
expect_done plan/rename.sh 3 321
expect_done plan/undo.sh 3 123
expect_done copy/rename.sh 3 321
rm "$journal"
sh ../plan/undo.sh | tee ../output
grep -q '^Nothing was moved' ../output
grep -qF "copy its progress to ./$journal" ../output
cp ../copy/progress "$journal"
expect_done plan/undo.sh 3 123

scene "A backup of the shoot isn't taken for the one that was renamed."
expect_done plan/rename.sh 3 321
cp -R ../original ../backup
cd ../backup
expect_stop plan/undo.sh "$journal is missing" 123
expect_stop plan/rename.sh "$journal is missing" 123
rm ../plan/progress
expect_done plan/rename.sh 3 321

scene 'A later plan with the same moves has a journal of its own.'
expect_done plan/rename.sh 3 321
plan_again script later
expect_done later/rename.sh 3 123
expect_done later/undo.sh 3 321
expect_done plan/undo.sh 3 123

scene "A plan isn't undone while a later one is in effect."
echo 'group all name "{all.index % 3 + 1}"' > ../rotate
expect_done plan/rename.sh 3 321
plan_again rotate rotation
expect_done rotation/rename.sh 4 132
expect_stop plan/undo.sh 'a later plan' 132
expect_done rotation/undo.sh 4 321
expect_done plan/undo.sh 3 123

scene 'A later plan for other files is waited for too, and the advice for that works.'
mkdir video
touch video/clip.mov
printf 'path\nvideo/clip.mov\n' | "$PROGRAM" ../script - --out ../unrelated
expect_done unrelated/rename.sh 1 123
earlier=$(echo .shootname-*)
plan_again script on_top
expect_done on_top/rename.sh 3 321
later=$(grep -lF "$earlier" .shootname-*)
expect_stop unrelated/undo.sh "sh ../unrelated/undo.sh --despite ./$later" 321
expect_done unrelated/undo.sh 1 321 --despite "./$later"
expect_done on_top/rename.sh 0 321
expect_done on_top/undo.sh 3 123

scene "A second plan from the old listing doesn't start until the first is undone."
cat > ../times.csv <<'END'
path,time,camera
1.jpg,2026-06-20 12:00:00,Nikon
2.jpg,2026-06-20 12:30:00,
3.jpg,2026-06-20 13:30:00,
END
for hours in 1h 2h; do
  echo "shift $hours if camera == \"Nikon\"  group all  name \"{all.index}\"" > ../shift
  "$PROGRAM" ../shift ../times.csv --out ../$hours
done
expect_done 1h/rename.sh 3 213
expect_stop 2h/rename.sh "$(echo .shootname-*)" 213
expect_done 1h/undo.sh 3 123
expect_done 2h/rename.sh 4 231

scene "Only the top folder's journals count, and their names are taken as they are."
odd='.shootname-1 (it'\''s a * copy)'
mkdir card .shootname-folder
touch "$odd" card/.shootname-2 .shootname-folder/.a .DS_Store
printf '%s\n' path 1.jpg 2.jpg 3.jpg "./$odd" gone/.shootname-3 .shootname-folder/.a .gone |
  "$PROGRAM" ../script - --out ../odd
mv "$odd" .shootname-1
expect_stop odd/rename.sh "./$odd was listed, but has gone" 123
expect_stop odd/rename.sh "./.shootname-1 is here, but wasn't listed" 123
mv .shootname-1 "$odd"
expect_done odd/rename.sh 3 321

scene "An empty journal of its own, as a power cut can leave, doesn't excuse a plan from the check."
touch "$journal" .shootname-1
expect_stop plan/rename.sh './.shootname-1 is here' 123
rm .shootname-1
expect_done plan/rename.sh 3 321

scene "After half a move to another disk, the photo isn't called the file that's in the way."
echo '0 to 1' > "$journal"
: > shootname-1.tmp
expect_stop plan/undo.sh './shootname-1.tmp may be an unfinished copy of ./3.jpg' 123
rm shootname-1.tmp
expect_done plan/undo.sh 0 123

scene "A damaged journal isn't followed."
expect_done plan/rename.sh 3 321
printf 0 >> "$journal"
expect_stop plan/rename.sh 'unfinished line' 321
for line in 4 '0 to 3' words ''; do
  echo "$line" > "$journal"
  expect_stop plan/rename.sh 'is damaged' 321
  expect_stop plan/undo.sh 'is damaged' 321
done

scene 'Of several copies that run at once, only one makes the moves.'
for number in 1 2 3 4 5 6; do cp -R ../fresh ../racer$number; done
for number in 1 2 3 4 5 6; do sh ../racer$number/rename.sh > ../racer$number/output 2>&1 & done
wait
[ "$(cat ../racer*/output | grep -c 'Moves made: [^0]')" = 1 ]
expect_done plan/undo.sh 3 123

# Loses the journal, and tries to undo from each copy.
expect_no_false_done() {
  for script in plan/undo.sh copy/undo.sh; do
    rm -f "$journal"
    order=$(cat 1.jpg 2.jpg 3.jpg)
    if sh "../$script" 2>&1 | grep '^Done'; then expect_order 123; fi
    expect_order "$order"
  done
}

runs='plan/rename.sh plan/undo.sh copy/rename.sh copy/undo.sh'
for second in '' $runs; do
  for third in $runs; do
    scene "With no journal, \"Done\" means the old names, after: plan/rename.sh $second $third"
    for script in plan/rename.sh $second $third; do sh "../$script" > ../output 2>&1 || true; done
    expect_no_false_done
  done
done
