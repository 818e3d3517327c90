#!/bin/sh
# Runs the shell scripts of drawn plans on real files, and kills them at drawn moments. Each file's
# new path is drawn here and put in the listing, so what to expect doesn't come from the program.
. "$(dirname "$0")/helpers.sh"

places=8
echo 'companions by path  into album  name title' > script

# Sets `folder` and `stem` to a place that isn't in $1, in one of two spellings, and `place` to its
# number. There are few, so that names often swap, or change only in case.
draw_place() {
  draw_below $places
  place=$drawn
  while case $1 in *$place*) true ;; *) false ;; esac; do place=$(((place + 1) % places)); done
  case $place in
    0) set -- . a A ;;
    1) set -- . '-n $(exit) *' '-N $(EXIT) *' ;;
    2) set -- . shootname-1 SHOOTNAME-1 ;;
    3) set -- . église ÉGLISE ;;
    4) set -- "-it's" '"%s\n"' '"%S\N"' ;;
    5) set -- "-it's/two, deep" '`a`;[b]' '`A`;[B]' ;;
    6) set -- '~/.hidden' a.b A.B ;;
    7) set -- 'a.tmp.d/写真' '#a & b' '#A & B' ;;
  esac
  folder=$1
  draw "$2" "$3"
  stem=$drawn
}

# The suffix is that of the temporary names, so that a file can have the first of those.
put_file() { mkdir -p "$1/$folder"; echo $file > "$1/$folder/$stem.tmp"; }
cell() { printf '"%s"' "$(printf %s "$1" | sed 's/"/""/g')"; }

draw_shoot() {
  mkdir ../original ../renamed
  echo path,album,title > ../listing.csv
  old_places= new_places=
  draw_below $places
  count=$((drawn + 1))
  for file in $(seq $count); do
    draw_place "$old_places"
    old_places=$old_places$place
    put_file ../original
    path=$folder/$stem.tmp
    draw_place "$new_places"
    new_places=$new_places$place
    put_file ../renamed
    printf '%s,%s,%s\n' "$(cell "$path")" "$(cell "$folder")" "$(cell "$stem")" >> ../listing.csv
  done
}

# run_and_check SCRIPT CALL MOMENT
# The script is killed at that call of mv, if it gets so far.
run_and_check() {
  if run with_fault $2 $3 kill $shell "../plan/$1"; then
    find . -mindepth 1 -type d -empty -delete
    case $1 in
      rename.sh) diff -r -x '.shootname-*' . ../renamed || fail "the new names are wrong" ;;
      undo.sh) diff -r . ../original || fail "the old names aren't restored" ;;
    esac
  else
    [ -e ../killed ] || fail "$1 stopped by itself"
    rm ../killed
    rmdir .shootname.running
    [ "$(find . -name '*.tmp' -type f -exec cat {} + | sort -n)" = "$(seq $count)" ] ||
      fail "a file is lost"
  fi
}

for seed in $(seq 60); do
  new_shoot "Seed $seed"
  use_seed $seed
  draw_shoot
  remember "$(cat ../listing.csv)"
  make_plan plan < ../listing.csv
  cp -R ../original/. .

  script=rename.sh
  for _ in 1 2 3 4 5; do
    draw_below $count
    call=$((drawn + 1))
    draw before after
    run_and_check $script $call $drawn
    draw lose keep keep
    if [ $drawn = lose ] && [ -e .shootname-* ]; then rm ../plan/progress; fi
    draw rename.sh undo.sh
    script=$drawn
  done

  run_and_check rename.sh 0 before
  run_and_check undo.sh 0 before
done
