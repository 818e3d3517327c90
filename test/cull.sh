#!/bin/sh
# Deletes photos after a renaming, and undoes it without them. Each file holds its first name.
set -e

top=$PWD
echo 'group all name "s-{all.index}"' > script

new_shoot() {
  scene=$1
  rm -rf "$top/scene"
  mkdir -p "$top/scene/shoot"
  cd "$top/scene/shoot"
}

fail() { echo "$scene: $1"; cat ../output; exit 1; }

# make_plan PLAN PATH... The files were taken in that order. Any that aren't there yet are made.
make_plan() {
  new=$1 minute=10
  shift
  {
    echo path,time
    ls -A | sed -n 's/^\.shootname-.*/&,/p'
    for path; do
      [ -e "$path" ] || echo "$path" > "$path"
      echo "$path,2026-06-20 12:$((minute += 1)):00"
    done
  } | "$PROGRAM" "$top/script" - --out "../$new" 2> ../output || fail "there's no plan"
}

apply() { make_plan "$@"; sh "../$1/rename.sh" > ../output 2>&1 || fail "$1 wasn't applied"; }

# expect_stop MESSAGE COMMAND...
expect_stop() {
  message=$1 code=0
  shift
  "$@" > ../output 2>&1 || code=$?
  [ $code = 1 ] || fail "it exited with $code"
  grep -qF -e "$message" ../output || fail "it should have said: $message"
}

# Sets `advice` to the command that the last script showed.
take_advice() {
  advice=$(sed -n 's/^go on with: //p' ../output)
  [ -n "$advice" ] || fail "it doesn't say how to go on"
}

# expect_done MISSING COMMAND...
expect_done() {
  count=$1
  shift
  "$@" > ../output 2>&1 || fail "it stopped"
  grep -qx "Done. Moves made: [0-9]*. Files missing: $count." ../output || fail "it miscounts"
}

# The shoot has just these files, even hidden ones, and each has its own first name.
expect_only() {
  [ "$(echo $(ls -A | LC_ALL=C sort))" = "$*" ] || fail "the files are: $(ls -A)"
  for name; do [ "$(cat "$name")" = "$name" ] || fail "$name is another photo"; done
}

new_shoot 'One of four photos is deleted'
apply plan a.jpg b.jpg c.jpg d.jpg
rm s-3.jpg
expect_stop './s-3.jpg is missing' sh ../plan/undo.sh
take_advice
expect_done 1 eval "$advice"
expect_only a.jpg b.jpg d.jpg
