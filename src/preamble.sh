#!/bin/sh
# Written by shootname. Run it with sh, from the shoot's top folder.
#
# rename.sh and undo.sh share the file "progress" beside them. Its last line says how many of the
# plan's moves are in effect, or reads "4 to 5" during a move. So either script can carry on from
# wherever one of them stopped, and running one twice does nothing more.
set -eu

stop() { printf '%s: stopped: %s\n' "$0" "$1" >&2; exit 1; }
exists() { [ -e "$1" ] || [ -L "$1" ]; }
record() { echo "$1" >> "$plan/progress"; state=$1; }

plan=$(dirname -- "$0")
[ -f "$plan/undo.sh" ] || stop "run this by its path, as in: sh plan/rename.sh"
mkdir -- "$plan/running" || stop "if neither script is running, remove $plan/running"
trap 'rmdir -- "$plan/running"' EXIT
trap 'exit 1' HUP INT TERM

state=0
made=0
if [ -s "$plan/progress" ]; then state=$(tail -n 1 < "$plan/progress"); fi

# move STATE_BEFORE STATE_AFTER FROM TO
move() {
  case $state in
    "$1") ;;
    "$1 to $2" | "$2 to $1") if ! exists "$3" && exists "$4"; then record "$2"; return; fi ;;
    *) return 0 ;;
  esac

  # The plan is safe for the files that were listed, but the disk may have others.
  exists "$3" || stop "$3 is missing"
  if exists "$4"; then stop "$4 is in the way"; fi
  [ -d "${4%/*}" ] || mkdir -p "${4%/*}"
  record "$1 to $2"
  mv -n "$3" "$4"
  if exists "$3"; then stop "$3 wasn't moved"; fi
  record "$2"
  made=$((made + 1))
}

finish() {
  [ "$state" = "$1" ] || stop "$plan/progress is damaged"
  echo "Done. Moves made: $made."
}

