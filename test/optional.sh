#!/bin/sh
# Tries the built program, $PROGRAM, on lines that have millions of names and ask for none of them.
. "$(dirname "$0")/timed.sh"

# 25 million pairs. To try them all would take gigabytes, so these runs are stopped sooner.
seconds=8
seq 0 4999 > ids
folders users 'user&' < ids
folders projects 'proj&' < ids
files grants 'user&-proj&.json' < ids
pairs='users/\n  {user}/\nprojects/\n  {project}/\ngrants/\n'
expect "$pairs  {user}-{project}.json optional\n" 0 0

touch tree/grants/notes.txt
expect "$pairs  {user}-{project}.json optional\n" 1 0
rm -r tree

# 40,000 values, in each of 4,000 folders.
seconds=20
seq 0 3999 > ids
folders src 'pkg&' < ids
folders tests 'pkg&' < ids
for module in 0 1 2 3 4 5 6 7 8 9; do
  files src "pkg&/mod&_$module.py" < ids
  files tests "pkg&/test_mod&_$module.py" < ids
done
units='src/\n  **/\n    {unit}.py\n'
expect "${units}tests/\n  **/\n    test_{unit}.py optional\n" 0 0
expect "${units}tests/\n**/\n  {unit}.pyc forbidden\n" 0 0
