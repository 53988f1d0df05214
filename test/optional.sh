#!/bin/sh
# Tries the built program, $PROGRAM, on lines that have millions of names and ask for none of them.
# The time has to go by the size of the tree, whatever the line's count and wherever it is.
. "$(dirname "$0")/timed.sh"

# 25 million pairs. To try them all would take gigabytes, so these runs are stopped sooner.
seconds=8
seq 0 4999 > ids
folders users 'user&' < ids
folders projects 'proj&' < ids
files grants 'user&-proj&.json' < ids
pairs='users/\n  {user}/\nprojects/\n  {project}/\ngrants/\n'
expect "$pairs  {user}-{project}.json optional\n" 0 0

touch tree/grants/notes.txt
expect "$pairs  {user}-{project}.json optional\n" 1 0
expect "$pairs  {user}-{project}.* at most 3\n" 1 0
expect "$pairs  *{user}-{project}.{format}\n" 1 0
expect "$pairs  {project}-{user}.json forbidden\n  ...\n" 0 0
expect "$pairs  one of\n    {user}-{project}.json optional\n    README.md\n" 1 0
expect "users/\n {a}/\nusers/\n {b}/\nusers/\n {c}/\ngrants/\n {a}{b}{c} optional\n...\n" 5001 0

# Each grant is one or two edits from a name that's allowed, or is for an unknown project.
expect "$pairs  {user}_{project}.json optional\n" 5001 5000
expect "$pairs  {user}_{project}.jsn optional\n" 5001 5000
rm -r tree/grants
files grants 'user&-mercury.json' < ids
expect "$pairs  {user}-{project}.json optional\n" 5000 0
rm -r tree

# 40,000 values, in each of 4,000 folders.
seconds=20
seq 0 3999 > ids
folders src 'pkg&' < ids
folders tests 'pkg&' < ids
for module in 0 1 2 3 4 5 6 7 8 9; do
  files src "pkg&/mod&_$module.py" < ids
  files tests "pkg&/test_mod&_$module.py" < ids
done
units='src/\n  **/\n    {unit}.py\n'
expect "${units}tests/\n  **/\n    test_{unit}.py optional\n" 0 0
expect "${units}tests/\n**/\n  {unit}.pyc forbidden\n" 0 0
expect "${units}tests/\n  */\n    *_{unit}.* at most 1\n" 0 0
expect "${units}tests/\n  {dir**}/\n    test_{unit}.py optional\n" 0 0
together='src/\n  {pkg}/\n    {unit}.py\n'
expect "${together}tests/\n**/\n  {pkg}_{unit}.py forbidden\n" 0 0

# Each folder also has a slip and a stray file, and so a search for near misses of its own.
files tests 'pkg&/tset_mod&_0.py' < ids
files tests 'pkg&/test_helpers.py' < ids
expect "${units}tests/\n  **/\n    test_{unit}.py optional\n" 8000 4000

# The same, where the values were captured together.
rm -r tree/tests
folders tests 'pkg&' < ids
files tests 'pkg&/mod&_0-pkg&.py' < ids
files tests 'pkg&/mod&_1_pkg&.py' < ids
expect "${together}tests/\n  **/\n    {unit}-{pkg}.py optional\n" 4000 4000
