#!/bin/sh
# Stands in for `mv -n FROM TO`, and goes wrong on one call. See with_fault in ../helpers.sh.
read -r calls moment ending < ../fault
echo "$((calls - 1)) $moment $ending" > ../fault
if [ "$calls" != 1 ]; then exec "$real_mv" "$@"; fi

case $moment in
  before) ;;
  during) head -c 2 "$2" > "$3"; printf %s "$3" > ../half ;;
  after) "$real_mv" "$@" ;;
esac

case $ending in
  fail) ;;
  race) sh ../plan/undo.sh ;;
  kill) : > ../killed; kill -KILL $PPID ;;
esac
exit 1
