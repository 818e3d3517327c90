#!/bin/sh
# Runs the scripts of three plans on one shoot, in drawn orders. The plans only swap names, so a
# script that runs out of turn finds every file that it expects. The model is a stack: a plan can go
# on top of any others, but can only be run again, either way, while it's the top one.
set -e

top=$PWD
printf 'path\n1.jpg\n2.jpg\n3.jpg\n' > listing.csv
make_plan() {
  echo "group all name \"{$2}\"" > script
  "$PROGRAM" script listing.csv --out "$1"
}

make_plan a '4 - all.index'
make_plan b 'all.index % 3 + 1'
make_plan c 'if all.index == 3 then 3 else 3 - all.index'

# Prints the files' contents, in order of their names, once the plans in $1 have been applied.
order_after() {
  plans=$1
  set -- 1 2 3
  for each in $plans; do
    case $each in
      a) set -- $3 $2 $1 ;;
      b) set -- $3 $1 $2 ;;
      c) set -- $2 $1 $3 ;;
    esac
  done
  echo "$1$2$3"
}

# Sets `drawn` to one of the arguments.
draw() {
  random=$(((random * 1103515245 + 12345) % 2147483648))
  shift $((random / 65536 % $#))
  drawn=$1
}

fail() { echo "after$history: $1"; cat ../output; exit 1; }

# run PLAN SCRIPT
run() {
  history="$history $1/$2"
  if sh "../$1/$2.sh" > ../output 2>&1; then outcome=finished; else outcome=stopped; fi
  case "$2:$stack" in
    rename:*$1) expected=finished ;;
    undo:*$1) expected=finished stack=${stack% *} ;;
    *:*$1*) expected=stopped ;;
    rename:*) expected=finished stack="$stack $1" ;;
    undo:*) case $history in *$1/rename*) expected=finished ;; *) expected=stopped ;; esac ;;
  esac
  [ $outcome = $expected ] || fail "it $outcome"
  [ "$(cat 1.jpg 2.jpg 3.jpg)" = "$(order_after "$stack")" ] || fail "the names are wrong"
}

new_shoot() {
  mkdir -p "$top/$1/shoot"
  cd "$top/$1/shoot"
  cp -R "$top/a" "$top/b" "$top/c" ..
  for name in 1 2 3; do printf $name > $name.jpg; done
  stack= history=
}

for seed in $(seq 12); do
  random=$((seed * 7919))
  new_shoot $seed
  for _ in $(seq 12); do
    draw a b c
    plan=$drawn
    draw rename undo
    run $plan $drawn
  done

  while [ -n "$stack" ]; do run "${stack##* }" undo; done
  [ "$(ls -A | wc -l)" -eq 3 ] || fail "something is left behind"
done

# Nor can a plan start in the middle of another. This mv tries that before each move.
new_shoot together
mkdir ../bin
cat > ../bin/mv <<END
#!/bin/sh
PATH='$PATH'
if sh ../b/rename.sh; then exit 1; fi
exec mv "\$@"
END
chmod +x ../bin/mv
PATH="$PWD/../bin:$PATH"
run a rename
run a undo
