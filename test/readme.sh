#!/bin/sh
# Runs README.md's examples with the built program, $PROGRAM, and expects the output that it shows.
set -eu

project=$(dirname "$0")/..
mkdir tmp
ln -s "$PROGRAM" tmp/layout-check
cp -R "$project/examples" .

sed -n 's/^    \(.*tmp\/demo.*\)/\1/p' "$project/README.md" > commands
sed -n '/^    services\/billing\/: /,/^$/s/^    //p' "$project/README.md" > expected
[ -s expected ]

code=0
sh -e commands > out 2>&1 || code=$?
diff expected out
[ "$code" = 1 ]

# Known violations, with the file outside the working folder.
mkdir bin
ln -s "$PROGRAM" bin/layout-check
cp examples/services.layout tmp/demo/team.layout
sed -n 's/^    \(layout-check .*team.layout.*\)/\1/p' "$project/README.md" > commands
[ "$(wc -l < commands)" = 2 ]
(PATH="$PWD/bin:$PATH" && cd tmp/demo && sh ../../commands) > out 2> err
[ ! -s out ]
[ "$(cat err)" = "layout-check: 7 violations" ]  # The layout is the seventh.

# The mirror and the ban.
mkdir -p python/src/net/http python/tests python/docs/old
(cd python/src && touch __init__.py net/__init__.py net/http/__init__.py net/http/client.py)
touch python/tests/test_client.py python/docs/old/site.pem
sed -n '/^    docs\/old\/site.pem: /,/^$/s/^    //p' "$project/README.md" > expected

code=0
"$PROGRAM" examples/python.layout python > out 2> err || code=$?
diff expected out
[ "$code" = 1 ]
