# Notes

## Open questions about the spec
- Do `{ipv4}` and `{ip4v}` "differ only in digits"? Today they do, since they're the same without
  their digits, so a layout may have both, though they're one swap apart.

## Rules that must always hold
1. A tree passes only if all that the layout asks for was checked, and none of it is broken. A
   violation whose line is in the file that `--known` names doesn't count as breaking it.
2. A placeholder has the same value everywhere within one match.
3. When no alternative fits, the one with the fewest violations is explained, and a tie goes to the
   first one written.
4. An unreadable folder is reported as unchecked. Its contents are never called missing, and
   nothing elsewhere is called extra for want of the names in it.
5. A near miss is only a hint. It never changes the verdict.
6. Checking changes nothing, and never leaves the tree.
7. No report has the same line twice, and the totals count what's printed.
8. An entry never meets or breaks a line for one value when it belongs to a longer one.
9. A tree that passes when it's all readable is never given a violation because a folder is
   unreadable.
10. An entry that's in place only for one value is never called a near miss for another value's
    name.
11. A tree passes only if every folder that a `**/` reaches was checked, however deep.
12. Under a mirror, a name captured at one path is only asked for, and only met, at that same path.
13. Adding a ban at the top of a layout never makes a failing tree pass, unless it takes over a
    later line's `{dir**}`, which turns that line into a mirror.
14. A violation whose line isn't in the file that `--known` names is always printed, and fails the
    check.
15. Without `--known`, nothing is left out of the report.
16. A layout with two placeholders that are one slip apart, as README.md defines it, is never used
    to check a tree.
17. A top folder that's been deleted never passes.
18. The same rules give the report, down to its near misses, however large the tree is. Nothing is
    left out to save time.

## Rules that the owner has settled
- The first line that's written with a placeholder captures it. Every later line with that
  placeholder is an obligation, once for each value.
- `one of` means exactly one. An entry that only another alternative names is a violation of this
  one, even where other entries are allowed, and even if a line outside the choice requires it.
- That only holds in the choice's own folder. If one alternative asks for `k/a` and another for
  `k/b`, and both have `...` in `k/`, a tree with both passes.
- Links in the tree are never followed, so a link to a file isn't a file. `forbidden` covers only
  the kind that's written.
- An unreadable folder is only reported if it matters. A folder with no lines under it isn't listed,
  and one that matters only to an alternative that wasn't picked is left out.
- An unchecked folder has an exit code of its own, so it neither passes nor counts as a violation.
- If all alternatives are broken and one is partly unreadable, the one with the fewest known
  violations is explained. That may not be the one that a readable tree would get, so other entries
  may be called missing or extra, but the tree is broken either way.
- A ban may have `ignore` under it, which only narrows its search and allows nothing. A folder with
  only a ban under it needs `...` to hold anything.
- `--known` never leaves out an unchecked line.
- Rules 9 and 13 are about the whole report, and not about what `--known` leaves of it.

## Other rules
- Where a name fits in several ways, earlier parts take as little as they can, so `{a}-{b}` reads
  `x-y-z` as `x` and `y-z`.
- A value's length is in bytes on disk, and counts once even if its placeholder is written twice.
- An entry in doubt isn't among those that a missing or too many line says were found. It can only
  make up the count of the longest known values that it fits.
- An unread value could be any text. A placeholder whose values were all read still has only those,
  so with `prod` as the only env, `api-prod-a-b` isn't in doubt for `{service}-{env}-*`.
- If odd names make two kinds of finding print the same line, it counts as the worse of them.
- `optional` means at most 1, even for a name with a wildcard.
- Square brackets and backslashes are plain text, so `*.[ch]` doesn't fit `a.c`.
- Names are compared byte for byte, so case and Unicode normalization matter.
- An exact name of the wrong kind is one violation, and isn't also missing. An entry of the wrong
  kind for a wildcard or a new placeholder is reported only where it would otherwise be extra.
- An exception that covers a line's exact name lifts that obligation. One with a slash only covers
  folders, so `{a} any except old/` still asks for `old`, and a folder won't do.
- Too few or too many entries for a line is one violation. Each forbidden entry is one.
- An alternative's violations are those of its own lines, at any depth, and one for each entry that
  only the other alternatives name. One that's known to fit beats an earlier one that's unchecked.
- An alternative isn't known to fit while another may name an entry that it doesn't, for a value
  that couldn't be read. It's then reported with the other's unchecked parts.
- A near miss is an entry of the right kind whose name, ignoring case, is within one edit of a name
  that has room for it. That's two edits from 10 literal characters up, and none below 3, or below 4
  in a pattern. An edit adds, drops, replaces or swaps characters.
- An entry that breaks no rule is only a near miss for something that's missing. One that a
  placeholder captured isn't a near miss for a name that its own value asks for, and has to be
  within one edit of any other name that's written with a placeholder.
- Any line that lists an entry's folder can put it in place, even in an alternative that isn't
  picked. Placeholders are told apart by name, and with several, "too many" is for their
  combination.
- With nested choices, a line is only in "the alternative that's explained" if every choice around
  it picked it.
- An entry may be for an unread value if it would count for one, and is in doubt or fits that line
  for no known value. It then gets no hint even for a value that another line has it in place for.
- Where lines are equally close, those of the alternative that's explained come before the other
  alternatives', wherever it's written.
- Listing a folder takes both read and search permission.
- A folder that vanishes or is replaced by a link during the check is unchecked. So is a top folder
  that can't be opened for lack of permission. One that doesn't exist exits with 2, as does a
  working folder that was deleted before the check, even if another now has its name.
- Every 32nd level is held open while the walk is below it, so if one of those is moved meanwhile,
  it's still checked under its old path.
- The top folder may be a link. The layout's own file and the file of known lines get no special
  treatment if they're in the tree.
- Known lines are compared byte for byte, so a byte-order mark is part of the first, and one that
  isn't UTF-8 matches nothing. Only one carriage return is dropped from a line's end.
- In the report, a control character or an invalid byte is written as `\xNN`, and a backslash as `\\`.
- A layout is indented with spaces, and has one level of folders on each line. Only its first
  mistake is reported.
- After `except` or `ignore`, the words `link`, `any`, `optional`, `forbidden`, `exactly`, `at`,
  `to` and `except` are refused, unless quotes or a slash show that they're names.
- Outside quotes and comments, a layout is refused for any blank but a space or a tab, such as a
  no-break space, a zero-width one or a lone carriage return.
- A placeholder can't be written both with and without stars even in different alternatives. The
  later line is the one that's refused.
- Two placeholders differ only in digits if they're the same without their digits, in case too. So
  `{part}` may go with `{part2}`, but `{Part1}` may not. Of several earlier names that are too
  close, the message gives the first.
- A `**/` heeds the `ignore` lines under it, beside it and above it, and not those under another
  line. An `ignore` under it keeps an entry of its own folder from being extra, but doesn't hide it
  from the lines beside it.
- `...` under a `**/` or a mirror opens its own folder and each that it enters. `...` beside it
  opens only its own.
- In an alternative, a `**/` or a mirror names the folders that it enters, so they count against the
  other alternatives. A ban names none. Its `...` or `ignore` only holds in the choice's folder if
  that alternative fits or is the one explained. If it's unchecked, those entries are in doubt.
- The first `{dir**}/` can be a ban, and still captures each path. A later one is never a ban.
- A `**/` with only `ignore` under it isn't a ban. An exact name in a ban still finds an entry that
  the ban ignores, though not one inside an ignored folder.
- An entry that a ban forbids isn't also the wrong type for a wildcard or a new placeholder. A ban
  outside a choice doesn't change which alternative is explained.
- A mirror's folders are exact names, so it finds one that's ignored.
- In a folder that's only on the way to a mirror's paths, its lines don't apply, so they allow
  nothing there.
- For near misses, a mirror's absent folder counts as missing if something in or below it is.
- A folder that can't be listed still gives its own path to `{dir**}`. In its mirror, no folder is
  extra unless it's excepted, but a file is if no line could allow it. In the mirror's own folder,
  or at a path that's not known to be captured, nothing is then extra.
- Where a mirror is under a placeholder that was captured along with its paths, one unreadable
  folder puts all of that mirror in doubt.
