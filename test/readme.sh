#!/bin/sh
# Runs README.md's example with the built program, $PROGRAM, and expects the output that it shows.
set -eu

project=$(dirname "$0")/..
mkdir tmp
ln -s "$PROGRAM" tmp/layout-check
cp -R "$project/examples" .

sed -n 's/^    \(.*tmp\/demo.*\)/\1/p' "$project/README.md" > commands
sed -n '/^    services\/billing\/: /,/^$/s/^    //p' "$project/README.md" > expected
[ -s expected ]

code=0
sh -e commands > out 2>&1 || code=$?
diff expected out
[ "$code" = 1 ]
