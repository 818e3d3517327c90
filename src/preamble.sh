#!/bin/sh
# Written by shootname. Run it with sh, from the shoot's top folder.
#
# After a swap the same names are there as before, so only a record can tell which way round they
# are. While any of the plan's moves is in effect, that's the journal, a hidden file in the shoot's
# top folder. So rename.sh and undo.sh, in any copy of the plan, can carry on from wherever one of
# them stopped, and running one twice does nothing more.
#
# The journal's first line is "after", and then the journals of the plans that were already in
# effect. Scripts from older versions of shootname only wait for a journal that names theirs there.
# Each further line is a state, and the last is the present one:
#
#   4           four of the plan's moves are in effect
#   4 to 5      a move has begun, and may or may not have been made
#   4 replaced  the same as 4, but reached by skipping a deleted file whose name a new file now has
#
# The file "progress", beside this script, gets the same lines. It shows if the journal is lost.
#
# --despite JOURNAL  doesn't wait for the later plan that has this journal
# --skip-missing     has undo.sh go on without the files that have been deleted
set -eu

stop() { printf '%s: stopped: %s\n' "$0" "$1" >&2; exit 1; }
exists() { [ -e "$1" ] || [ -L "$1" ]; }

# Prints $1 as one word of a command that can be pasted.
quoted() {
  case $1 in
    *[!A-Za-z0-9./_-]*) printf "'%s'" "$(printf %s "$1" | sed "s/'/'\\\\''/g")" ;;
    *) printf %s "$1" ;;
  esac
}

# read_command SCRIPT OPTION...
# The script is "rename" or "undo".
read_command() {
  script=$1
  shift
  plan=$(dirname -- "$0")
  [ -f "$plan/undo.sh" ] || stop "run this by its path, as in: sh plan/rename.sh"
  this_command="sh $(quoted "$0")"
  for word; do this_command="$this_command $(quoted "$word")"; done
  vouched_for=/
  skips_missing=false
  while [ $# != 0 ]; do
    case "$script $1" in
      "undo --skip-missing") skips_missing=true ;;
      "$script --despite")
        [ $# != 1 ] || stop "--despite needs a journal"
        vouched_for=$vouched_for${2##*/}/
        shift ;;
      *) stop "$1 isn't an option of this script" ;;
    esac
    shift
  done
}

# begin PLAN_ID MOVE_COUNT LISTED_JOURNAL...
begin() {
  journal=./.shootname-$1
  progress=$plan/progress
  move_count=$2
  shift 2
  first_line="after${1+ $*}"
  made=0
  missing=0

  lock=./.shootname.running
  mkdir "$lock" || stop "if no other script is running, remove $lock"
  trap 'rmdir "$lock"' EXIT
  trap 'exit 1' HUP INT TERM

  # The plan can only start with just the listed journals, so after that any other is a later one.
  if has_journal; then
    for_each_unlisted_journal wait_for "$@"
  elif [ "$script" = rename ]; then
    expect_only_journals "$@"
  fi

  find_state
}

# An empty one, as a power cut can leave, records nothing.
has_journal() { [ -s "$journal" ]; }

# Only a record can show undo.sh that there's anything to undo, unless the plan has no moves.
needs_record() { [ "$script" = undo ] && [ "$move_count" != 0 ]; }

# for_each_unlisted_journal FUNCTION LISTED_JOURNAL...
for_each_unlisted_journal() {
  handle=$1
  shift
  for other in ./.shootname-*; do
    [ -f "$other" ] || continue
    for known in "$journal" "$@"; do
      if [ "$known" = "$other" ]; then continue 2; fi
    done
    "$handle" "$other"
  done
}

# wait_for LATER_JOURNAL
# Unless it's empty, what it says plays no part, since it may have been edited or restored by hand.
wait_for() {
  [ -s "$1" ] || return 0
  case $vouched_for in *"${1#.}/"*) return 0 ;; esac
  stop "a later plan is in effect, so undo that first. Its journal is $1.
If the two plans have no file or name in common, or that one was really applied first,
go on with: $this_command --despite $(quoted "$1")"
}

# expect_only_journals LISTED_JOURNAL...
# If other renamings are in effect than the listing showed, its names may belong to other photos.
expect_only_journals() {
  differences=
  for listed; do
    [ -f "$listed" ] || add_difference "$listed was listed, but has gone"
  done
  for_each_unlisted_journal add_unlisted "$@"
  [ -z "$differences" ] || stop "the shoot's journals aren't those in the listing:$differences
To rename these files, plan from a new listing that includes hidden files."
}

add_unlisted() { add_difference "$1 is here, but wasn't listed"; }

add_difference() {
  differences="$differences
  $1"
}

find_state() {
  state=0
  if has_journal; then
    # A full disk can cut "31 to 32" down to "3".
    [ -z "$(tail -c 1 "$journal")" ] || stop "$journal ends in an unfinished line; remove that line"
    take_state_from "$(tail -n 1 "$journal")"
  elif [ -s "$progress" ]; then
    [ "$(tail -n 1 < "$progress")" = 0 ] || stop "this plan was started, but $journal is missing.
If these are the files that it renamed, copy $progress to that name.
If they all have their original names, remove $progress."
  elif needs_record; then
    stop "there's no record that rename.sh has run in this folder, so nothing was moved.
If it has, and it finished,
restore the record with: printf '%s\\n' $(quoted "$first_line") $move_count > $journal"
  fi
}

start_journal() { printf '%s\n0\n' "$first_line" | tee "$journal" > "$progress"; }

# record LINE
record() {
  echo "$1" >> "$journal"
  [ -s "$progress" ] || printf '%s\n' "$first_line" > "$progress"
  echo "$1" >> "$progress"
  take_state_from "$1"
}

# Only these three know how a line says "replaced".
record_replaced() { record "$1 replaced"; }
take_state_from() { state=${1% replaced}; }
count_replaced() { grep -c ' replaced$' "$journal" || true; }

# refuse_half_move FROM TO. Between two disks, mv copies, so it can be stopped with both there.
refuse_half_move() {
  if exists "$1" && exists "$2"; then
    stop "$2 may be an unfinished copy of $1. Compare them, and if it is, remove the copy."
  fi
}

# stop_unless_skipping MESSAGE
stop_unless_skipping() {
  if $skips_missing; then return; fi
  [ "$script" = undo ] && has_journal || stop "$1"
  stop "$1.
If you've deleted it, and any others that are missing,
go on with: $this_command --skip-missing"
}

# skip STATE_AFTER TO
# The move counts as made, so a deleted file's later moves are skipped too, and `arrived` counts it.
# If a new file would hide it from that count, the journal says so.
skip() {
  if ! exists "$2"; then record "$1"; return; fi

  # A new file with a temporary name would be moved on, as if it were the deleted one.
  case ${2##*/} in shootname-*.tmp) stop "$2 is in the way" ;; esac
  record_replaced "$1"
}

# move STATE_BEFORE STATE_AFTER FROM TO
move() {
  case $state in
    "$1") ;;
    "$1 to $2") refuse_half_move "$3" "$4" ;;
    "$2 to $1") refuse_half_move "$4" "$3" ;;
    *) return 0 ;;
  esac

  if [ "$state" != "$1" ] && ! exists "$3" && exists "$4"; then record "$2"; return; fi

  if ! exists "$3"; then
    stop_unless_skipping "$3 is missing"
    skip "$2" "$4"
    return
  fi

  # The plan is safe for the files that were listed, but the disk may have others.
  if exists "$4"; then stop "$4 is in the way"; fi
  [ -d "${4%/*}" ] || mkdir -p "${4%/*}"
  has_journal || start_journal
  record "$1 to $2"

  # If the power fails, the journal mustn't be behind the moves, or ahead of them.
  sync "$journal" .
  mv -n "$3" "$4"
  if exists "$3"; then stop "$3 wasn't moved"; fi
  sync "${3%/*}" "${4%/*}"
  record "$2"
  made=$((made + 1))
}

# reached STATE_AFTER_THE_LAST_MOVE
reached() { [ "$state" = "$1" ] || stop "$journal is damaged"; }

# Moves were skipped on the journal's word, so look for each file before saying that all is done.
arrived() {
  if exists "$1"; then return; fi
  stop_unless_skipping "no move is left to make, but $1 is missing"
  missing=$((missing + 1))
}

finish() {
  if needs_record && ! has_journal; then
    printf '%s\n' "Nothing was moved: there's no journal, and this copy of the plan was last undone.
If another copy has renamed the files since, copy its progress to $journal."
    return
  fi

  record "$state"
  totals="Moves made: $made."
  if $skips_missing; then totals="$totals Files missing: $((missing + $(count_replaced)))."; fi
  if [ "$state" = 0 ]; then rm -f "$journal"; fi
  echo "Done. $totals"
}

