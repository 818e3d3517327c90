#!/bin/sh
# Makes plans for one shoot at drawn moments, and runs their scripts in drawn orders. The plans only
# swap names, so a script that runs out of turn finds every file that it expects. The model is a
# stack: a plan can only go on top of just the plans that were there when its listing was made, and
# can only be run again, either way, while it's the top one.
. "$(dirname "$0")/helpers.sh"

echo 'group all name "{4 - all.index}"' > a
echo 'group all name "{all.index % 3 + 1}"' > b
echo 'group all name "{if all.index == 3 then 3 else 3 - all.index}"' > c
echo 'name stem' > idle

# Sets `plan` to a new one, from the script $1 and a listing of the shoot as it is now.
add_plan() {
  count=$((count + 1))
  plan=$count$1
  plans="$plans $plan"
  list_top_folder > "../$plan.csv"
  echo "$stack" > "../$plan.stack"
  make_plan $plan "$top/$1" < "../$plan.csv"
}

# Prints the files' contents, in order of their names, once the plans in $1 have been applied.
order_after() {
  applied=$1
  set -- 1 2 3
  for each in $applied; do
    case $each in
      *a) set -- $3 $2 $1 ;;
      *b) set -- $3 $1 $2 ;;
      *c) set -- $2 $1 $3 ;;
    esac
  done
  echo "$1$2$3"
}

snapshot() { ls -A; find . "../$1" -type f -exec cksum {} + | sort; }

# The message has to name a journal that's only in plan $1's listing, or only in the shoot.
expect_advice() {
  { echo path; ls -A; cat "../$1.csv"; } | sort | uniq -u > ../differences
  grep -qFf ../differences ../errors || fail "the journal isn't named"
  grep -q 'new listing that includes hidden files' ../errors || fail "there's no advice"
}

# run_and_check PLAN SCRIPT
run_and_check() {
  before=$(snapshot "$1")
  if run sh "../$1/$2.sh"; then outcome=finished; else outcome="stopped with $?"; fi
  expected='stopped with 1' is_outdated=false
  case "$2:$stack" in
    rename:*" $1") expected=finished ;;
    undo:*" $1") expected=finished stack=${stack% *} ;;
    *:*" $1"*) ;;
    "rename:$(cat "../$1.stack")")
      expected=finished started="$started $1"
      case $1 in *idle) ;; *) stack="$stack $1" ;; esac ;;
    rename:*) is_outdated=true ;;
    undo:*) case "$started:$1" in *" $1"* | *idle) expected=finished ;; esac ;;
  esac
  [ "$outcome" = "$expected" ] || fail "it $outcome"
  [ "$outcome" = finished ] || [ "$(snapshot "$1")" = "$before" ] || fail "something was changed"
  [ "$(cat 1.jpg 2.jpg 3.jpg)" = "$(order_after "$stack")" ] || fail "the names are wrong"
  if $is_outdated; then expect_advice "$1"; fi
}

# scene DESCRIPTION
scene() {
  new_shoot "$1"
  for name in 1 2 3; do printf $name > $name.jpg; done
  stack= plans= started= count=0
}

run_any() {
  draw $plans
  plan=$drawn
  draw rename undo
  run_and_check $plan $drawn
}

for seed in $(seq 12); do
  scene "Seed $seed"
  use_seed $seed
  for _ in $(seq 6); do
    draw a b c idle
    add_plan $drawn
    draw now now later
    if [ $drawn = now ]; then run_and_check $plan rename; fi
    run_any
    run_any
  done

  # On the way down, the listings have more and more journals that are gone.
  while [ -n "$stack" ]; do
    run_and_check "${stack##* }" undo
    run_any
  done
  [ "$(ls -A | wc -l)" -eq 3 ] || fail "something is left behind"
done

# Nor can a plan start in the middle of another, even if its listing has the other's journal. This
# mv tries that before each move.
scene 'Two plans at once'
add_plan a
run_and_check 1a rename
add_plan b
run_and_check 1a undo
mkdir ../bin
cat > ../bin/mv <<END
#!/bin/sh
PATH='$PATH'
if sh ../2b/rename.sh; then exit 1; fi
exec mv "\$@"
END
chmod +x ../bin/mv
PATH="$PWD/../bin:$PATH"
run_and_check 1a rename
run_and_check 1a undo
