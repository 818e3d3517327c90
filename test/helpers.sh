# What the scripts in test/ share. It has no #! line, so it isn't run as a test itself.
#
# A script starts in the folder $top. Each of its scenes is played in $top/scene/shoot, so the plans
# and other files that are named as ../NAME are beside the shoot, and go when the next scene starts.
set -e

top=$PWD
export real_mv="$(command -v mv)"

# new_shoot DESCRIPTION
# Starts a scene, in an empty shoot.
new_shoot() {
  rm -rf "$top/scene"
  mkdir -p "$top/scene/shoot"
  cd "$top/scene/shoot"
  : > ../output
  : > ../errors
  remember "$1"
}

# new_shoot_with_plan DESCRIPTION
# Starts a scene with copies of $top/original, as the shoot, and of $top/fresh, as ../plan.
new_shoot_with_plan() {
  new_shoot "$1"
  cp -R "$top/original/." .
  cp -R "$top/fresh" ../plan
}

# Adds a line to what `fail` will show of this scene.
remember() { printf '%s\n' "$*" >> ../history; }

fail() {
  cat ../history ../output ../errors >&2
  printf 'failed: %s\n' "$1" >&2
  exit 1
}

# run COMMAND...
# Leaves what the command printed in ../output and ../errors.
run() {
  remember "$@"
  "$@" > ../output 2> ../errors
}

# expect_stop MESSAGE COMMAND...
# The command exits with 1, has the message among its errors, and has no other output. The message
# is matched whole, even if it has a line break.
expect_stop() {
  message=$1 code=0
  shift
  run "$@" || code=$?
  [ $code = 1 ] || fail "it exited with $code"
  case $(cat ../errors) in *"$message"*) ;; *) fail "it should have said: $message" ;; esac
  [ ! -s ../output ] || fail "it stopped, but has output"
}

# Sets `advice` to the command that the last script showed for going on.
take_advice() {
  advice=$(sed -n 's/^go on with: //p' ../errors)
  [ -n "$advice" ] || fail "it doesn't say how to go on"
}

# Makes each file, which holds its own first path.
add_photos() { for path; do echo "$path" > "$path"; done; }

# Prints a listing of the files in the top folder, including hidden ones, with no times.
list_top_folder() { echo path; ls -Ap | grep -v /; }

# Prints a listing of the journals and of these paths, as if they were taken in this order.
list_in_order() {
  echo path,time
  ls -A | sed -n 's/^\.shootname-.*/&,/p'
  minute=10
  for path; do echo "$path,2026-06-20 12:$((minute += 1)):00"; done
}

# make_plan PLAN [SCRIPT]
# Saves ../PLAN, for the listing on standard input. The script is $top/script unless one is given.
make_plan() { run "$PROGRAM" "${2-$top/script}" - --out "../$1" || fail "there's no plan"; }

# apply PLAN PATH...
# Makes a plan for the files, as if they were taken in this order, and renames them.
apply() {
  new_plan=$1
  shift
  list_in_order "$@" | make_plan "$new_plan"
  run sh "../$new_plan/rename.sh" || fail "$new_plan wasn't applied"
}

journal_of() { awk '/^begin [^(]/ { print "./.shootname-" $2 }' "../$1/undo.sh"; }

# with_fault CALL MOMENT ENDING COMMAND...
# Runs the command with an mv that goes wrong on that call, counting from 1, or on none if it's 0.
# The moment is one of:
#   before  the file isn't moved
#   during  half a copy is left, as between two disks, and its path is written to ../half
#   after   the file is moved
# The ending is one of:
#   fail    mv fails
#   race    mv starts ../plan/undo.sh, while the first script is still running, and then fails
#   kill    mv makes the file ../killed, and kills the script
with_fault() {
  echo "$1 $2 $3" > ../fault
  shift 3
  env PATH="$top/faulty:$PATH" "$@"
}

# It stands in for `mv -n FROM TO`.
mkdir faulty
cat > faulty/mv <<'END'
#!/bin/sh
read -r calls moment ending < ../fault
echo "$((calls - 1)) $moment $ending" > ../fault
if [ "$calls" != 1 ]; then exec "$real_mv" "$@"; fi

case $moment in
  before) ;;
  during) head -c 2 "$2" > "$3"; printf %s "$3" > ../half ;;
  after) "$real_mv" "$@" ;;
esac

case $ending in
  fail) ;;
  race) sh ../plan/undo.sh ;;
  kill) : > ../killed; kill -KILL $PPID ;;
esac
exit 1
END
chmod +x faulty/mv

# use_seed NUMBER
# Starts the draws, which are the same in every shell. It also sets `shell`, to bash for every other
# seed, since on some machines sh is bash.
use_seed() {
  random=$(($1 * 7919))
  shell=sh
  if [ $(($1 % 2)) = 0 ] && command -v bash > /dev/null; then shell=bash; fi
}

# Sets `drawn` to a number from 0 to just below $1.
draw_below() {
  random=$(((random * 1103515245 + 12345) % 2147483648))
  drawn=$((random / 65536 % $1))
}

# Sets `drawn` to one of the arguments.
draw() {
  draw_below $#
  shift $drawn
  drawn=$1
}
