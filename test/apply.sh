#!/bin/sh
# Runs the saved shell scripts on real files, each of which holds its own first name.
set -e

mkdir shoot bin
newline='
'
for name in 1.jpg 1.xmp 2.jpg 2.xmp '-n $(exit) "it'\''s" *\.jpg' "é${newline}.jpg" case.jpg; do
  printf %s "$name" > "shoot/$name"
done

cp -R shoot original
cat > listing.csv <<'END'
path,title,album
1.jpg,2,
1.xmp,,
2.jpg,1,
2.xmp,,
"-n $(exit) ""it's"" *\.jpg",`kiss`,new/deep folder
"é
.jpg",-é,
case.jpg,CASE,
END
echo 'into album ?? folder  name title' > script
"$PROGRAM" script listing.csv --out fresh
moves=$(grep -c '^move [0-9]' fresh/rename.sh)
real_mv=$(command -v mv)
cd shoot

new_plan() { rm -rf ../plan; cp -R ../fresh ../plan; }

expect_original() {
  if [ -d new ]; then rmdir 'new/deep folder' new; fi
  diff -r . ../original
}

expect_renamed() {
  [ "$(cat 1.jpg 1.xmp 2.jpg 2.xmp CASE.jpg)" = 2.jpg2.xmp1.jpg1.xmpcase.jpg ]
  [ "$(cat ./-é.jpg)" = "é${newline}.jpg" ]
  grep -q exit 'new/deep folder/`kiss`.jpg'
  [ "$(ls | wc -l)" -eq 7 ]
}

expect_stop() {
  if sh "../plan/$1" 2> ../errors; then echo "$1 should have stopped"; exit 1; fi
  grep -qF "$2" ../errors
}

# Running a script twice, or the reverse first, does no harm.
new_plan
expect_stop undo.sh "no record"
expect_original
for _ in 1 2; do sh ../plan/rename.sh; expect_renamed; done
for _ in 1 2; do sh ../plan/undo.sh; expect_original; done

# Neither says that it's done if the files aren't where its records say.
new_plan
sh ../plan/rename.sh
mv CASE.jpg case.jpg
expect_stop rename.sh './CASE.jpg is missing'
mv case.jpg CASE.jpg
sh ../plan/undo.sh
mv case.jpg CASE.jpg
expect_stop undo.sh './case.jpg is missing'
mv CASE.jpg case.jpg
expect_original

# A file that wasn't listed is not overwritten.
new_plan
echo unlisted > ./-é.jpg
expect_stop rename.sh 'is in the way'
[ "$(cat ./-é.jpg)" = unlisted ]
rm ./-é.jpg
sh ../plan/undo.sh
expect_original

# This mv fails on one chosen call, either before or after it has moved the file. Meanwhile it tries
# a second run, which has to be turned away.
cat > ../bin/mv <<END
#!/bin/sh
read -r calls moment < ../fault
echo "\$((calls - 1)) \$moment" > ../fault
if [ "\$calls" != 1 ]; then exec $real_mv "\$@"; fi
if [ "\$moment" = after ]; then $real_mv "\$@"; fi
sh ../plan/undo.sh
exit 1
END
chmod +x ../bin/mv
PATH="$PWD/../bin:$PATH"

interrupt() {
  echo "$call $moment" > ../fault
  expect_stop "$1" 'if no other script is running'
}

# Wherever either script stops, each of them can finish.
for call in $(seq "$moves"); do
  for moment in before after; do
    new_plan
    interrupt rename.sh; sh ../plan/undo.sh; expect_original
    interrupt rename.sh; sh ../plan/rename.sh; expect_renamed
    interrupt undo.sh; sh ../plan/rename.sh; expect_renamed
    interrupt undo.sh; sh ../plan/undo.sh; expect_original
  done
done

# This mv leaves half a copy on one chosen call, as one between two disks can.
cat > ../bin/mv <<END
#!/bin/sh
read -r calls moment < ../fault
echo "\$((calls - 1)) \$moment" > ../fault
if [ "\$calls" != 1 ]; then exec $real_mv "\$@"; fi
head -c 2 "\$2" > "\$3"
printf %s "\$3" > ../half
exit 1
END

# Both scripts point to the half and not the whole, and $2 finishes once the half is gone.
finish_after_half_a_move() {
  echo "$call during" > ../fault
  if sh "../plan/$1"; then echo "$1 should have stopped"; exit 1; fi
  for script in rename.sh undo.sh; do
    expect_stop $script 'stopped: '
    case $(cat ../errors) in
      *"stopped: $(cat ../half) may be an unfinished copy"*) ;;
      *) cat ../errors; exit 1 ;;
    esac
  done

  rm "$(cat ../half)"
  sh "../plan/$2"
}

for call in $(seq "$moves"); do
  new_plan
  finish_after_half_a_move rename.sh undo.sh; expect_original
  finish_after_half_a_move rename.sh rename.sh; expect_renamed
  finish_after_half_a_move undo.sh rename.sh; expect_renamed
  finish_after_half_a_move undo.sh undo.sh; expect_original
done
