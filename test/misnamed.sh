#!/bin/sh
# Tries the built program, $PROGRAM, on data sets whose labels all have the wrong ending.
. "$(dirname "$0")/timed.sh"

images='images/\n  {id}.jpg\n'
for set in uuid:50000 numbered:100000 chinese:10000; do
  count=${set#*:}
  names "${set%:*}" "$count" 1 > ids
  files images '&.jpg' < ids
  files labels '&.txt' < ids
  expect "${images}labels/\n  {id}.json\n" $((2 * count)) 0
  expect "${images}one of\n  labels/\n    {id}.json\n  labels/\n    {id}.txt\n" 0 0
  rm -r tree
done
