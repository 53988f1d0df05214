#!/bin/sh
# Tries the built program, $PROGRAM, on lines that have millions of names and ask for none of them.
. "$(dirname "$0")/timed.sh"

# 25 million pairs. To try them all would take gigabytes, so these runs are stopped sooner.
seconds=8
seq 0 4999 > ids
folders users 'user&' < ids
folders projects 'proj&' < ids
files grants 'user&-proj&.json' < ids
pairs='users/\n  {user}/\nprojects/\n  {project}/\ngrants/\n'
expect "$pairs  {user}-{project}.json optional\n" 0 0

touch tree/grants/notes.txt
expect "$pairs  {user}-{project}.json optional\n" 1 0
rm -r tree
