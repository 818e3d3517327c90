#!/bin/sh
# Runs README.md's `sh` blocks as they're written, and expects its `text` blocks as their output.
. "$(dirname "$0")/helpers.sh"

blocks() { sed -n "/^\`\`\`$1\$/,/^\`\`\`\$/p" "$(dirname "$0")/../README.md" | grep -v '^```'; }

blocks sh > commands
blocks text > expected
mkdir bin
ln -s "$PROGRAM" bin/shootname
PATH="$top/bin:$PATH" TMPDIR=$top sh -e commands > printed 2>&1 || { cat printed; exit 1; }
diff expected printed

# The listing that it made by `find` is accepted, and has the hidden file.
echo 'name stem' > script
"$PROGRAM" script ./*/paths.csv --names > names
grep -q '^- .*\.DS_Store  *kept$' names
