#!/bin/sh
# Cuts the power to a pretend disk, on which only what was synced is sure to survive. The plan swaps
# names between two folders, so the names can't show whether it has been applied.
. "$(dirname "$0")/helpers.sh"

mkdir -p original/a original/b bin
printf 1 > original/a/x.jpg
printf 2 > original/b/x.jpg
printf 'path,album\na/x.jpg,b\nb/x.jpg,a\n' > listing.csv
echo 'into album  name stem' > script
"$PROGRAM" script listing.csv --out fresh

# This sync keeps the journal's lines if it's given the journal, and its name if it's given the top.
cat > bin/sync <<'END'
#!/bin/sh
. ../../bin/tick
for path; do
  echo "$path" >> ../disk/synced
  case $path in
    ./.shootname-*) cp "$path" ../disk/lines ;;
    .) echo .shootname-* > ../disk/name ;;
  esac
done
END

# This mv notes the move, so that it can be lost unless both of its folders are synced afterward.
cat > bin/mv <<'END'
#!/bin/sh
. ../../bin/tick
"$real_mv" "$@"
echo "$2 $3" > ../disk/last_move
: > ../disk/synced
END

# Both of them stop the script on the call that ../disk/calls counts down to.
cat > bin/tick <<'END'
read -r calls < ../disk/calls
echo $((calls - 1)) > ../disk/calls
if [ "$calls" = 1 ]; then exit 1; fi
END
chmod +x bin/sync bin/mv
PATH="$top/bin:$PATH"

# scene DESCRIPTION
scene() {
  new_shoot_with_plan "$1"
  mkdir ../disk
  touch ../disk/lines ../disk/name ../disk/last_move
  echo 0 > ../disk/calls
}

lose_unsynced_records() {
  rm -f .shootname-* ../plan/progress
  case $(cat ../disk/name) in .shootname-[0-9a-f]*) cp ../disk/lines "$(cat ../disk/name)" ;; esac
}

lose_unsynced_move() {
  read -r from to < ../disk/last_move || return 0
  if grep -qxF "${from%/*}" ../disk/synced && grep -qxF "${to%/*}" ../disk/synced; then return; fi
  "$real_mv" "$to" "$from"
}

expect_order() { [ "$(cat a/* b/*)" = "$1" ] || fail "the order isn't $1"; }

scene 'The power fails just after rename.sh has finished.'
sh ../plan/rename.sh
lose_unsynced_records
sh ../plan/rename.sh
expect_order 21
sh ../plan/undo.sh
expect_order 12

# cut_power SCRIPT CALL LOSS. The last call is one that the script never gets to.
cut_power() {
  scene "$1 loses power at call $2, with $3."
  if [ "$1" = undo.sh ]; then sh ../plan/rename.sh; fi
  echo "$2" > ../disk/calls
  if sh "../plan/$1"; then was_last=true; fi
  echo 0 > ../disk/calls
  "$3"
}

# Whenever the power fails, and whichever of the two the disk loses, either script can finish.
for script in rename.sh undo.sh; do
  call=0 was_last=false
  until $was_last; do
    call=$((call + 1))
    for loss in lose_unsynced_records lose_unsynced_move; do
      cut_power $script $call $loss
      sh ../plan/rename.sh
      expect_order 21

      cut_power $script $call $loss
      if [ -e .shootname-* ]; then sh ../plan/undo.sh; fi
      expect_order 12
    done
  done
done
