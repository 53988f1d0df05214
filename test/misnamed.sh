#!/bin/sh
# Tries the built program, $PROGRAM, on data sets whose labels are all misnamed. No style of name, and
# no place for the mistake, may make the search for near misses slow.
. "$(dirname "$0")/timed.sh"

images='images/\n  {id}.jpg\n'
for set in uuid:50000 numbered:100000 chinese:10000; do
  count=${set#*:}
  names "${set%:*}" "$count" 1 > ids
  files images '&.jpg' < ids
  files labels '&.txt' < ids
  expect "${images}labels/\n  {id}.json\n" $((2 * count)) 0
  expect "${images}one of\n  labels/\n    {id}.json\n  labels/\n    {id}.txt\n" 0 0

  # The ending is two edits off, or the id can be anywhere in the name.
  expect "${images}labels/\n  {id}.tsv\n" $((2 * count)) "$count"
  expect "${images}labels/\n  *{id}*.json at least 1\n" $((2 * count)) 0

  # No file is extra, but each is a suspect, since something is missing.
  expect "...\n${images}  *{id}*.json at least 1\n" "$count" 0

  # The ending is right, and the ids are those of another data set.
  rm -r tree/labels
  names "${set%:*}" "$count" 2 | files labels '&.txt'
  expect "${images}labels/\n  {id}.txt\n" $((2 * count)) 0
  expect "${images}labels/\n  *{id}*.txt at least 1\n" $((2 * count)) 0
  rm -r tree
done

# The ids have two characters, so each label is two edits from every name that's missing.
names chinese 10000 1 | cut -b -6 | sort -u > ids
names chinese 10000 2 | cut -b -6 | sort -u | comm -13 ids - > others
files images '&.jpg' < ids
files labels '&.profile.txt' < others
expect "${images}labels/\n  {id}.profile.txt\n" "$(cat ids others | wc -l)" "$(wc -l < others)"
