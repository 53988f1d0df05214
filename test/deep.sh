#!/bin/sh
# Tries mirrors and bans with the built program, $PROGRAM, on very deep trees and very wide ones.
# Each run takes a few seconds at most, so the time limit only catches work that grows too fast.
set -eu
trap 'rm -rf tree' EXIT

# Runs the program with few file descriptors, and checks its exit code and its standard error, less
# any commas.
expect() {
  code=0
  (ulimit -n 256 && exec timeout 20 "$PROGRAM" layout tree) > out 2> err || code=$?
  [ "$code: $(tr -d , < err)" = "$1: $2" ] || { echo "expected $1: $2, but got $code: $(cat err)"; exit 1; }
}

cat > layout <<'END'
src/
  {dir**}/
    {unit}.py any
tests/
  {dir**}/
    test_{unit}.py any
**/
  *.pem any forbidden
END

# 2,000 levels, whose path is far longer than the system's limit of 4,096 bytes.
bottom=$(printf 'package/%.0s' $(seq 2000))
mkdir -p "tree/src/${bottom}a.py" tree/tests
expect 1 "layout-check: 1 violation"
[ "$(cat out)" = "tests/${bottom}test_a.py: missing: expected an entry (line 6, dir=${bottom%/}, unit=a)" ]

mkdir -p "tree/tests/${bottom}test_a.py"
expect 0 ""

mkdir -p "tree/tests/${bottom}test_a.py/key.pem"
expect 1 "layout-check: 1 violation"
[ "$(cat out)" = "tests/${bottom}test_a.py/key.pem/: extra: *.pem is forbidden (line 8)" ]
rm -r tree

# 20,000 folders with 100,000 files, on each side.
mkdir -p tree/src tree/tests
seq -f 'part%05g' 20000 > folders
(cd tree/src && xargs mkdir) < folders
(cd tree/tests && xargs mkdir) < folders
for unit in a b c d e; do
  sed "s|.*|tree/src/&/$unit.py\ntree/tests/&/test_$unit.py|" folders | xargs touch
done
expect 0 ""

# Every folder of the mirror is absent, and has a stray one that's close to it.
rm -r tree/tests/*
sed 's|^part|tree/tests/prat|' folders | xargs mkdir
expect 1 "layout-check: 120000 violations"
[ "$(grep -c '^tests/prat\([0-9]*\)/: near miss: close to part\1/ ' out)" = 20000 ]
