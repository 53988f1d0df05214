#!/bin/sh
# Tries the built program, $PROGRAM, on what only a real disk has. It runs in an empty folder.
set -eu

# Runs the program with the arguments after the exit code, and compares its output with the input.
expect() {
  expected_code=$1
  shift
  code=0
  "$PROGRAM" "$@" > out 2> err < /dev/null || code=$?
  diff - out
  [ "$code" = "$expected_code" ] || { echo "$*: exit code $code: $(cat err)"; exit 1; }
}

# Links aren't followed, a pipe isn't opened, and a name can hold any bytes.
mkdir tree elsewhere
touch elsewhere/secret "tree/$(printf 'bad\377\nname')"
ln -s ../elsewhere tree/docs
ln -s loop tree/loop
mkfifo tree/README.md
printf 'README.md\ndocs/\n  index.md\nloop link\n' > layout
cat > expected <<'END'
README.md: wrong type: expected a file, found a named pipe (line 1)
bad\xff\x0aname: extra: no line allows this file
docs: wrong type: expected a folder, found a link (line 2)
END
expect 1 layout tree < expected

# The top itself may be a link.
ln -s tree shortcut
expect 1 layout shortcut < expected

# Such names can be known, and the known lines can come through a pipe.
expect 0 --known expected layout tree < /dev/null
expect 1 --known /dev/null layout tree < expected
"$PROGRAM" --known /dev/stdin layout tree < expected
cat expected | "$PROGRAM" --known /dev/stdin layout tree

# The layout and the known lines can be outside the working folder.
(cd tree && "$PROGRAM" --known ../expected ../layout) > out 2>&1
[ ! -s out ]

# A name that isn't UTF-8 can be captured, and can be written in the layout.
odd=$(printf 'caf\351')
mkdir -p "bytes/$odd"
touch "bytes/$odd/$odd.c"
printf '{name}/\n  {name}.c\n%s/\n' "$odd" > layout
expect 0 layout bytes < /dev/null

# A report that was lost isn't a verdict.
code=0
"$PROGRAM" layout tree > /dev/full 2> err || code=$?
[ "$code" = 2 ] || { echo "a full disk gave exit code $code"; exit 1; }

# A working folder that's been deleted doesn't exist, even if another has its name now.
printf '...\n**/\n  *.pem any forbidden\n' > layout
for top in "" .; do
  mkdir dist
  (cd dist && "$PROGRAM" ../layout $top)
  code=0
  (cd dist && rm -r ../dist && mkdir ../dist && touch ../dist/key.pem &&
    exec "$PROGRAM" ../layout $top) > out 2> err || code=$?
  [ "$code: $(cat out err)" = "2: layout-check: .: no such file or folder" ] ||
    { echo "a deleted folder gave exit code $code: $(cat out err)"; exit 1; }
  rm -r dist
done
