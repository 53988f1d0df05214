#!/bin/sh
# Tries the built program, $PROGRAM, on very deep trees, and mirrors and bans on very wide ones too.
. "$(dirname "$0")/timed.sh"

mirror='src/\n  {dir**}/\n    {unit}.py any\ntests/\n  {dir**}/\n    test_{unit}.py any\n'
ban='**/\n  *.pem any forbidden\n'

# 2,000 levels, whose path is far longer than the system's limit of 4,096 bytes.
bottom=$(printf 'package/%.0s' $(seq 2000))
mkdir -p "tree/src/${bottom}a.py" tree/tests
expect "$mirror$ban" 1 0
[ "$(cat out)" = "tests/${bottom}test_a.py: missing: expected an entry (line 6, dir=${bottom%/}, unit=a)" ]

mkdir -p "tree/tests/${bottom}test_a.py"
expect "$mirror$ban" 0 0

mkdir -p "tree/tests/${bottom}test_a.py/key.pem"
expect "$mirror$ban" 1 0
[ "$(cat out)" = "tests/${bottom}test_a.py/key.pem/: extra: *.pem is forbidden (line 8)" ]
rm -r tree

# A path that's over that limit too, with a line of the layout for each of its 100 levels.
name=$(printf '%0100d' 0)
path=tree levels="" indent=""
for _ in $(seq 100); do
  path="$path/$name"
  levels="$levels$indent*/\n"
  indent="$indent "
done
mkdir -p "$path"
expect "$levels${indent}bottom\n" 1 0
rm -r tree

# 20,000 folders with 100,000 files, on each side.
seq -f '%05g' 20000 > ids
folders src 'part&' < ids
folders tests 'part&' < ids
for unit in a b c d e; do
  files src "part&/$unit.py" < ids
  files tests "part&/test_$unit.py" < ids
done
expect "$mirror$ban" 0 0

# Every folder of the mirror is absent, and has a stray one that's close to it.
rm -r tree/tests
folders tests 'prat&' < ids
expect "$mirror$ban" 120000 20000
[ "$(grep -c '^tests/prat\([0-9]*\)/: near miss: close to part\1/ ' out)" = 20000 ]
