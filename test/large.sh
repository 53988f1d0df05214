#!/bin/sh
# Tries the built program, $PROGRAM, on 50,000 modules and their tests. Each case starts from a new
# tree, so it doesn't depend on the others.
. "$(dirname "$0")/timed.sh"

count=${COUNT:-50000}
seq -f '%06g' "$count" > ids
units='src/\n  {unit}.py\ntests/\n'

new_tree() {
  rm -rf tree
  files src 'module&.py' < ids
  files tests 'test_module&.py' < ids
}

each_style_of_name() {
  expect "$units  test_{unit}.py\n" 0 0
  expect "$units  *_{unit}.* exactly 1\n" 0 0

  # Every name is wrong, and none is close. The open part of the pattern is in each position.
  for pattern in '{unit}_test.py' '*_spec_{unit}.py' 'test*spec_{unit}.py' 'spec_{unit}.*' \
      '*spec_{unit}*' '{kind}_spec_{unit}.py'; do
    expect "$units  $pattern exactly 1\n" $((2 * count)) 0
  done

  # Every name is a near miss, and has to be paired with its own.
  for pattern in 'tests_{unit}.py' '*-{unit}.py' 't*-{unit}.py' 'tests_{unit}.*' '*-{unit}*' \
      '{kind}-{unit}.py'; do
    expect "$units  $pattern exactly 1\n" $((2 * count)) "$count"
    hint=$(printf '%s' "$pattern" | sed 's/[*.]/[&]/g; s/{unit}/\\1/')
    [ "$(grep -c "^tests/test_\([^.]*\)[.]py: near miss: close to $hint " out)" = "$count" ]
  done
}

# The report has 150,000 lines. Once they're known, only a new one is left.
known_lines() {
  misnamed="$units  {kind}-{unit}.py exactly 1\n"
  expect "$misnamed" $((2 * count)) "$count"
  mv out known
  expect "$misnamed" 0 0 --known known
  [ ! -s out ]

  touch tree/new
  expect "$misnamed" 1 0 --known known
  [ "$(cat out)" = "new: extra: no line allows this file" ]
}

# A third of the units have no test, and each is an edit away from some that do.
lookalike_units() {
  seq -f '%06g' 2 2 "$count" | files src2 'nodule&.py'
  both='src*/\n  {unit}.py\ntests/\n'
  expect "$both  test_{unit}*.py at least 1\n" $((count / 2)) 0

  # The same in a choice, where each test is also an edit away from the other alternative.
  choice='  one of\n    test_{unit}*.py at least 1\n    tests_{unit}*.py at least 1\n'
  expect "$both$choice" $((count / 2)) 0
}

# Every name also fits for two shorter values, which are left with nothing.
shorter_values() {
  touch tree/src/module.py tree/src/module0.py
  expect "$units  test_{unit}* exactly 1\n" 2 0
}

# Two lines find every stray, in an alternative.
repeated_findings() {
  expect '...\none of\n all of\n  tests/\n   a optional\n  test?/\n   a optional\n' "$count" 0
}

for check in each_style_of_name known_lines lookalike_units shorter_values repeated_findings; do
  new_tree
  "$check"
done
