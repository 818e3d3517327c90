#!/bin/sh
# Stacks plans, and does what their scripts advise when they stop. Each file holds its first name.
. "$(dirname "$0")/helpers.sh"

echo 'group all name "s-{all.index}"' > script

# copy_unused PLAN COPY
# The copy has no record of any run, as if it had been made before the plan was applied.
copy_unused() {
  rm -rf "../$2"
  mkdir "../$2"
  cp "../$1"/*.sh "../$2"
}

photos() { grep -r '' */ | LC_ALL=C sort | tr '\n' ' '; }

# expect_stop_with_no_move MESSAGE COMMAND...
expect_stop_with_no_move() {
  before=$(photos)
  expect_stop "$@"
  [ "$(photos)" = "$before" ] || fail "a photo was moved"
}

# Does what the last script advised, to bring back a lost journal.
restore() {
  advice=$(sed -n -e 's/.*restore the record with: //p' \
    -e 's/.* copy \(.*\) to that name\.$/cp \1 "$lost"/p' ../errors)
  [ -n "$advice" ] || fail "there's no advice"
  remember "$advice"
  eval "$advice"
}

lose_journal() {
  remember "$1 loses its journal."
  lost=$(journal_of "$1")
  rm "$lost"
}

stack_three_plans() {
  mkdir day1 day2
  add_photos day1/x.jpg day2/a.jpg day2/b.jpg
  apply p1 day1/x.jpg
  apply p2 day2/a.jpg day2/b.jpg
  apply p3 day2/s-2.jpg day2/s-1.jpg
}

expect_p2_to_wait() {
  expect_stop_with_no_move "Its journal is $(journal_of p3)" sh ../p2/undo.sh
  run sh ../p3/undo.sh || fail "p3 wasn't undone"
  run sh ../p2/undo.sh || fail "p2 wasn't undone"
  [ "$(echo $(cat day2/a.jpg day2/b.jpg))" = 'day2/a.jpg day2/b.jpg' ] || fail "the names are wrong"
}

new_shoot 'Vouching for the first of three plans leaves the second waiting.'
stack_three_plans
expect_stop_with_no_move 'a later plan' sh ../p1/undo.sh
take_advice
expect_stop_with_no_move 'a later plan' eval "$advice"
take_advice
run eval "$advice" || fail "p1 wasn't undone"
[ -f day1/x.jpg ] || fail "x.jpg isn't back"
expect_p2_to_wait

new_shoot 'A journal that was restored with no record at all is still waited for.'
stack_three_plans
copy_unused p3 spare
lose_journal p3
expect_stop_with_no_move 'no record' sh ../spare/undo.sh
restore
expect_p2_to_wait

new_shoot "So is a plan that was made while the earlier one's journal was lost."
mkdir day2
add_photos day2/a.jpg day2/b.jpg
apply p2 day2/a.jpg day2/b.jpg
lose_journal p2
apply p3 day2/s-2.jpg day2/s-1.jpg
expect_stop_with_no_move 'is missing' sh ../p2/undo.sh
restore
expect_stop_with_no_move "Its journal is $(journal_of p3)" sh ../p2/undo.sh

# Nothing shows which of the two came first, so p3 needs my word for it.
expect_stop_with_no_move 'really applied first' sh ../p3/undo.sh
take_advice
run eval "$advice" || fail "p3 wasn't undone"
run sh ../p2/undo.sh || fail "p2 wasn't undone"
[ "$(photos)" = 'day2/a.jpg:day2/a.jpg day2/b.jpg:day2/b.jpg ' ] || fail "the names are wrong"

new_shoot 'A later journal is waited for whatever is left in it, and the advice quotes odd names.'
stack_three_plans
odd="./.shootname-\$(exit) it's *"
echo 3 > "$odd"
rm "$(journal_of p2)" "$(journal_of p3)"
mv ../p1 "../Zoë's \\new plan"
expect_stop_with_no_move "Its journal is $odd" sh "../Zoë's \\new plan/undo.sh"
expect_stop_with_no_move "Its journal is $odd" sh "../Zoë's \\new plan/rename.sh"
take_advice
run eval "$advice" || fail "the advice doesn't work"
expect_stop_with_no_move 'needs a journal' sh "../Zoë's \\new plan/undo.sh" --despite
expect_stop_with_no_move "isn't an option" sh "../Zoë's \\new plan/undo.sh" --despise "$odd"

# The rest draws the plans, and the advice that's followed. Each plan rotates the names in one
# folder, so a script that runs out of turn finds every file that it expects. Whatever was done
# before, a script has to stop for each later plan that's in effect, until I vouch for that pair.

# A plan's name is its folder, and then a number.
stack_a_plan() {
  draw a b c
  plan=$drawn$((count += 1))
  cat $drawn/* > "../$plan.before"
  apply $plan $drawn/s-2.jpg $drawn/s-3.jpg $drawn/s-1.jpg
  stack="$stack $plan"
}

# The advice depends on what the copy of the plan has recorded: all, nothing, or only the end.
lose_and_restore() {
  copy_unused "$1" spare
  draw all nothing end
  case $drawn in
    all) cp "../$1/progress" ../spare ;;
    end) run sh ../spare/rename.sh || grep -q 'a later plan' ../errors || fail 'it stopped' ;;
  esac
  lose_journal "$1"
  expect_stop_with_no_move stopped: sh ../spare/undo.sh
  restore

  # Scripts from older versions go by the first line.
  head -n 1 "../$1/progress" > ../first_line
  head -n 1 "$lost" | cmp -s - ../first_line || fail "the first line isn't restored"
}

# Vouches for each later plan that's named, unless it has the same folder.
try_to_undo() {
  plan=$1
  waiting=$(echo "$stack " | sed "s/.* $plan //")
  set -- sh "../$plan/undo.sh"
  while [ -n "$waiting" ]; do
    expect_stop_with_no_move 'a later plan' "$@"
    named=
    for each in $waiting; do
      if grep -qF "Its journal is $(journal_of $each)" ../errors; then named=$each; fi
    done
    [ -n "$named" ] || fail "it named none of: $waiting"
    case $named in "${plan%%[0-9]*}"*) return ;; esac
    waiting=$(echo $waiting | tr ' ' '\n' | grep -vx $named || true)
    take_advice
    set -- eval "$advice"
  done

  run "$@" || fail "$plan wasn't undone"
  cat "${plan%%[0-9]*}"/* | cmp -s - "../$plan.before" || fail "the names are wrong"
  stack=$(echo "$stack " | sed -e "s/ $plan / /" -e 's/ $//')
}

for seed in $(seq 12); do
  new_shoot "Drawn advice, with the seed $seed."
  use_seed $seed
  stack= count=0
  for folder in a b c; do
    mkdir $folder
    for number in 1 2 3; do echo $number > $folder/s-$number.jpg; done
  done

  for _ in 1 2 3 4; do
    stack_a_plan
    stack_a_plan
    draw $stack
    lose_and_restore $drawn
    draw $stack
    try_to_undo $drawn
  done

  while [ -n "$stack" ]; do
    draw $stack "${stack##* }"
    try_to_undo $drawn
  done
  [ "$(echo $(ls -A) $(cat */*))" = 'a b c 1 2 3 1 2 3 1 2 3' ] || fail "the shoot isn't restored"
done
