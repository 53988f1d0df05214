#!/bin/sh
# Tries the built program, $PROGRAM, on wide and deep trees. Each run takes a few seconds at most,
# so the time limit only catches work that has become quadratic.
set -eu

# Runs the program with any further options, and checks its exit code and its standard error, less
# any commas.
expect() {
  code=0
  timeout 20 "$PROGRAM" ${3:-} layout tree > out 2> err || code=$?
  [ "$code: $(tr -d , < err)" = "$1: $2" ] || { echo "expected $1: $2, but got $code: $(cat err)"; exit 1; }
}

count=${COUNT:-50000}
mkdir -p tree/src tree/tests
(cd tree/src && seq -f 'module%06g.py' "$count" | xargs touch)
(cd tree/tests && seq -f 'test_module%06g.py' "$count" | xargs touch)

with_tests() { printf 'src/\n  {unit}.py\ntests/\n  %s\n' "$1" > layout; }

with_tests 'test_{unit}.py'
expect 0 ""

with_tests '*_{unit}.* exactly 1'
expect 0 ""

# Every name is wrong, and none is close. The open part of the pattern is in each position.
for pattern in '{unit}_test.py' '*_spec_{unit}.py' 'test*spec_{unit}.py' 'spec_{unit}.*' \
    '*spec_{unit}*' '{kind}_spec_{unit}.py'; do
  with_tests "$pattern exactly 1"
  expect 1 "layout-check: $((2 * count)) violations"
  [ "$(grep -c 'near miss' out)" = 0 ]
done

# Every name is a near miss, and has to be paired with its own.
for pattern in 'tests_{unit}.py' '*-{unit}.py' 't*-{unit}.py' 'tests_{unit}.*' '*-{unit}*' \
    '{kind}-{unit}.py'; do
  with_tests "$pattern exactly 1"
  expect 1 "layout-check: $((2 * count)) violations"
  wanted=$(printf '%s' "$pattern" | sed 's/[*.]/[&]/g; s/{unit}/\\1/')
  [ "$(grep -c "^tests/test_\([^.]*\)[.]py: near miss: close to $wanted " out)" = "$count" ]
done

# That report has 150,000 lines. Once they're known, only a new one is left.
mv out known
expect 0 "" "--known known"
[ ! -s out ]
touch tree/new
expect 1 "layout-check: 1 violation" "--known known"
[ "$(cat out)" = "new: extra: no line allows this file" ]
rm tree/new

# A third of the units have no test, and each is an edit away from some that do.
mkdir tree/src2
(cd tree/src2 && seq -f 'nodule%06g.py' 2 2 "$count" | xargs touch)
printf 'src*/\n  {unit}.py\ntests/\n  test_{unit}*.py at least 1\n' > layout
expect 1 "layout-check: $((count / 2)) violations"
[ "$(grep -c 'near miss' out)" = 0 ]

# The same in a choice, where each test is also an edit away from the other alternative.
printf 'src*/\n  {unit}.py\ntests/\n  one of\n' > layout
printf '    %s_{unit}*.py at least 1\n' test tests >> layout
expect 1 "layout-check: $((count / 2)) violations"
[ "$(grep -c 'near miss' out)" = 0 ]
rm -r tree/src2

# Every name also fits for two shorter values, which are left with nothing.
touch tree/src/module.py tree/src/module0.py
with_tests 'test_{unit}* exactly 1'
expect 1 "layout-check: 2 violations"

# Two lines find every stray, in an alternative.
printf '...\none of\n all of\n  tests/\n   a optional\n  test?/\n   a optional\n' > layout
expect 1 "layout-check: $count violations"

# A path that's longer than the system's limit of 4,096 bytes.
rm -r tree
name=$(printf '%0100d' 0)
path=tree indent=""
: > layout
for _ in $(seq 100); do
  path="$path/$name"
  echo "$indent*/" >> layout
  indent="$indent "
done
echo "${indent}bottom" >> layout
mkdir -p "$path"
expect 1 "layout-check: 1 violation"
