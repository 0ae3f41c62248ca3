#!/bin/sh
# Runs README.md's example as it's shown, with the built program, $PROGRAM, in place of a build.
set -eu
readme=$(dirname "$0")/../README.md
block() { sed -n "/^\`\`\`$1\$/,/^\`\`\`\$/p" "$readme" | grep -v '^```'; }

mkdir tmp
ln -s "$PROGRAM" tmp/main
block sh | grep -vx 'stet build' > example.sh
sh -e example.sh > out
block text | diff - out
