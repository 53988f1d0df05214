#!/bin/sh
# Runs README.md's examples with the built program, $PROGRAM, and expects the output that it shows.
set -eu

project=$(dirname "$0")/..
mkdir tmp empty
ln -s "$PROGRAM" tmp/layout-check
cp -R "$project/examples" .

# Puts each fenced block in a file such as 2.sh. Output has the number of the commands before it,
# and a layout that's said to be in a file gets a .source with that file's name.
awk '
  /^```$/ { file = ""; next }
  /^```/ {
    kind = substr($1, 4)
    if (kind != "text") number++
    file = number "." kind
    if ($2) print $2 > (number ".source")
    next
  }
  file { print > file }' "$project/README.md"

# Every example but the build ends in a check that finds violations.
examples=$(ls *.sh | sort -n | xargs grep -L '^stet build')
[ "$(echo $examples | wc -w)" = 3 ]
for commands in $examples; do
  code=0
  sh "$commands" > out 2>&1 || code=$?
  diff "${commands%.sh}.text" out
  [ "$code" = 1 ]
done

for source in *.source; do diff "$(cat "$source")" "${source%.source}.layout"; done

for layout in *.layout; do
  code=0
  "$PROGRAM" "$layout" empty > out 2>&1 || code=$?
  [ "$code" -le 1 ] || { cat "$layout" out; exit 1; }
done
