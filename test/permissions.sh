#!/bin/sh
# Tries the built program, $PROGRAM, on folders that the kernel won't let it read.
set -eu

mkdir -p tree/closed tree/search-only tree/list-only/src tree/open/src
touch tree/list-only/README.md tree/open/README.md
printf '*/\n  README.md\n  src/\n    *.c\n' > layout
trap 'chmod 700 tree/*' EXIT
chmod 000 tree/closed
chmod 100 tree/search-only
chmod 400 tree/list-only

# Modes only apply to root once it gives up these capabilities.
limited=""
if [ "$(id -u)" = 0 ]; then limited="setpriv --bounding-set=-dac_override,-dac_read_search"; fi
if ! $limited true || $limited ls tree/closed 2> /dev/null; then
  echo "modes aren't enforced here" > "$SKIP_FILE"
  exit 0
fi

code=0
$limited "$PROGRAM" layout tree > out 2> err || code=$?
diff - out <<'END'
closed/: unchecked: can't read this folder: access is denied
list-only/: unchecked: can't read this folder: access is denied
search-only/: unchecked: can't read this folder: access is denied
END
[ "$code" = 3 ]

# A closed folder far down is unchecked, and what's in its mirror isn't extra.
deep=$(printf 'd/%.0s' $(seq 40))closed
mkdir -p "mirror/src/$deep" "mirror/tests/$deep/more"
touch "mirror/tests/$deep/test_a.py"
printf 'src/\n {dir**}/\n  {unit}.py\ntests/\n {dir**}/\n  test_{unit}.py\n' > layout
chmod 000 "mirror/src/$deep"

code=0
$limited "$PROGRAM" layout mirror > out 2> err || code=$?
chmod 700 "mirror/src/$deep"
diff - out <<END
src/$deep/: unchecked: can't read this folder: access is denied
tests/$deep/test_{unit}.py: unchecked: not every {unit} could be read (line 6, dir=$deep)
tests/$deep/{dir**}/: unchecked: not every {dir} could be read (line 5)
END
[ "$code" = 3 ]
