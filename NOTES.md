# Notes

## Open questions about the spec
The spec is a short brief, so these were decided here.

- **Which line captures a placeholder?** The first one that's written with it. Every later line
  with that placeholder is an obligation, once for each value.
- **Does `one of` mean exactly one?** Yes. An entry that only another alternative names is a
  violation of this one, even where other entries are allowed.
- **Is a link to a file a file?** No. Links in the tree are never followed.
- **Does an unchecked folder fail the run?** It has an exit code of its own, so it neither passes
  nor counts as a violation.

## Rules that must always hold
1. A tree passes only if all that the layout asks for was checked, and none of it is broken.
2. A placeholder has the same value everywhere within one match.
3. When no alternative fits, the one with the fewest violations is explained, and a tie goes to the
   first one written.
4. An unreadable folder is reported as unchecked. Its contents are never called missing, and
   nothing elsewhere is called extra for want of the names in it.
5. A near miss is only a hint. It never changes the verdict.
6. Checking changes nothing, and never leaves the tree.
