# Notes

There are no open questions about the spec.

## Rules that must always hold
1. A tree passes only if all that the layout asks for was checked, from a top folder that still
   exists down to the last folder that a `**/` reaches. Every violation is printed and fails the
   check, unless its line is in the file that `--known` names.
2. A placeholder has the same value everywhere within one match. So under a mirror, a name captured
   at one path is only asked for, and only met, at that same path.
3. An entry never meets or breaks a line for one value when it belongs to a longer one.
4. When no alternative fits, the one with the fewest violations is explained, and a tie goes to the
   first one written.
5. An unreadable folder is reported as unchecked. Its contents are never called missing, nothing
   elsewhere is called extra for want of the names in it, and it never gives a violation to a tree
   that passes when it's all readable.
6. Adding a ban at the top of a layout never makes a failing tree pass, unless it takes over a
   later line's `{dir**}`, which turns that line into a mirror.
7. A near miss is only a hint, and never changes the verdict. An entry that's in place only for one
   value is never called a near miss for another value's name.
8. No report has the same line twice, and the totals count what's printed. Nothing is left out to
   save time, not even a near miss, however large the tree is.
9. A layout with two placeholders that are one slip apart, as README.md defines it, is never used
   to check a tree.
10. Checking changes nothing, and never leaves the tree.

Rules 5 and 6 are about the whole report, and not about what `--known` leaves of it.

## Other rules
These are the ones that neither SPEC.md nor README.md gives.

### Reading a layout
- A layout is indented with spaces, and has one level of folders on each line. Only its first
  mistake is reported.
- After `except` or `ignore`, the words `link`, `any`, `optional`, `forbidden`, `exactly`, `at`,
  `to` and `except` are refused, unless quotes or a slash show that they're names.
- Outside quotes and comments, a layout is refused for any blank but a space or a tab, such as a
  no-break space, a zero-width one or a lone carriage return.
- The rule against writing a placeholder both with and without stars also holds across
  alternatives. The later line is the one that's refused.
- Two placeholders differ only in digits if they're the same without their digits, in case too. So
  `{part}` may go with `{part2}`, and `{ipv4}` with `{ip4v}`, but `{Part1}` may not go with
  `{part2}`. Of several earlier names that are too close, the message gives the first.

### Names, kinds and counts
- Names are compared byte for byte, so case and Unicode normalization matter.
- A backslash is plain text, and escapes nothing.
- Where a name fits in several ways, earlier parts take as little as they can, so `{a}-{b}` reads
  `x-y-z` as `x` and `y-z`.
- A value's length counts once, even if its placeholder is written twice.
- `optional` means at most 1, even for a name with a wildcard.
- Too few or too many entries for a line is one violation. Each forbidden entry is one.
- An exact name of the wrong kind is one violation, and isn't also missing. An entry of the wrong
  kind for a wildcard or a new placeholder is reported only where it would otherwise be extra.
- An exception that covers a line's exact name lifts that obligation. One with a slash only covers
  folders, so `{a} any except old/` still asks for `old`, and a folder won't do.

### Alternatives
- An entry that only another alternative names counts against this one even where other entries are
  allowed, but only in the choice's own folder. If one alternative asks for `k/a` and another for
  `k/b`, and both have `...` in `k/`, a tree with both passes.
- An alternative's violations include those of its lines at any depth.
- An alternative that's known to fit beats an earlier one that's unchecked. One that's unchecked
  because of another is reported with that one's unchecked parts.
- If all alternatives are broken and one is partly unreadable, the one with the fewest known
  violations is explained. That may not be the one that a readable tree would get, so other entries
  may be called missing or extra, but the tree is broken either way.

### Any depth
- A `**/` heeds the `ignore` lines under it, beside it and above it, and not those under another
  line. An `ignore` under it keeps an entry of its own folder from being extra, but doesn't hide it
  from the lines beside it.
- `...` under a `**/` or a mirror opens its own folder and each that it enters. `...` beside it
  opens only its own.
- In an alternative, a `**/` or a mirror names the folders that it enters, so they count against the
  other alternatives. A ban names none. Its `...` or `ignore` only holds in the choice's folder if
  that alternative fits or is the one explained. If it's unchecked, those entries are in doubt.
- The first `{dir**}/` can be a ban, and still captures each path. A later one is never a ban, and
  nor is a `**/` with only `ignore` under it.
- An exact name in a ban still finds an entry that the ban ignores, though not one inside an ignored
  folder. A mirror's folders are exact names too, so it finds one that's ignored.
- An entry that a ban forbids isn't also the wrong type for a wildcard or a new placeholder. A ban
  outside a choice doesn't change which alternative is explained.
- In a folder that's only on the way to a mirror's paths, its lines don't apply, so they allow
  nothing there.

### Unreadable folders
- Listing a folder takes both read and search permission.
- An unreadable folder is only reported if it matters. A folder with no lines under it isn't listed,
  and one that matters only to an alternative that wasn't picked is left out.
- An unread value could be any text. A placeholder whose values were all read still has only those,
  so with `prod` as the only env, `api-prod-a-b` isn't in doubt for `{service}-{env}-*`.
- An entry in doubt isn't among those that a missing or too many line says were found. It can only
  make up the count of the longest known values that it fits.
- A folder that can't be listed still gives its own path to `{dir**}`. In its mirror, no folder is
  extra unless it's excepted, but a file is if no line could allow it. In the mirror's own folder,
  or at a path that's not known to be captured, nothing is then extra.
- Where a mirror is under a placeholder that was captured along with its paths, one unreadable
  folder puts all of that mirror in doubt.

### Near misses
- A name may be one edit off, or two from 10 literal characters up. It may be none below 3, or below
  4 in a pattern.
- An entry that a placeholder captured isn't a near miss for a name that its own value asks for, and
  has to be within one edit of any other name that's written with a placeholder.
- Any line that lists an entry's folder can put it in place, even in an alternative that isn't
  picked. Placeholders are told apart by name, and with several, "too many" is for their
  combination.
- An entry may be for an unread value if it would count for one, and is in doubt or fits that line
  for no known value. It then gets no hint even for a value that another line has it in place for.
- With nested choices, a line is only in "the alternative that's explained" if every choice around
  it picked it. Where lines are equally close, those come before the other alternatives', wherever
  they're written.
- A mirror's absent folder counts as missing if something in or below it is.

### The disk and the report
- Links in the tree are never followed, so a link to a file isn't a file. The top folder may be a
  link.
- A folder that vanishes or is replaced by a link during the check is unchecked. So is a top folder
  that can't be opened for lack of permission. One that doesn't exist exits with 2, as does a
  working folder that was deleted before the check, even if another now has its name.
- Every 32nd level is held open while the walk is below it, so if one of those is moved meanwhile,
  it's still checked under its old path.
- The layout's own file and the file of known lines get no special treatment if they're in the tree.
- In the report, a control character or an invalid byte is written as `\xNN`, and a backslash as
  `\\`.
- If odd names make two kinds of finding print the same line, it counts as the worse of them.
- A byte-order mark is part of the first known line, and a known line that isn't UTF-8 matches
  nothing. Only one carriage return is dropped from a line's end.
