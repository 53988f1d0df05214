# layout-check
layout-check tells you where a folder tree has drifted from the layout that your team agreed on. You
write the agreement in a short file, where a name that's found in one place can be required in
another, as in "every service needs a test folder of the same name". The program reports missing,
extra and wrongly typed entries, and points out likely typing mistakes. It runs on Linux, and never
changes the tree.

## Checking a tree
Run all the commands on this page from the top of this project, in order. First build the program:

```sh
stet build -o tmp/layout-check
```

It takes a layout and a folder, as `layout-check [--known FILE] LAYOUT [FOLDER]`. Without a folder,
it checks the working one.

examples/services.layout says that every service needs a readme, a src folder, exactly one
deployment file and a matching test folder:

```layout examples/services.layout
ignore .git/ *~

services/
  {service}/ at least 1
    README.md
    src/
    one of
      Dockerfile
      k8s/
        deploy.* exactly 1

tests/
  {service}/
    test_*.py at least 1
```

These commands make a tree with a few slips in it, and check it:

```sh
mkdir -p tmp/demo/services/billing tmp/demo/tests/biling
touch tmp/demo/services/billing/REDME.md tmp/demo/services/billing/src
tmp/layout-check examples/services.layout tmp/demo
```

The findings are sorted by path, and the total goes to standard error:

```text
services/billing/: note: no alternative fits (line 7), and the one on line 8 is closest
services/billing/Dockerfile: missing: expected a file (line 8, service=billing)
services/billing/README.md: missing: expected a file (line 5, service=billing)
services/billing/REDME.md: extra: no line allows this file
services/billing/REDME.md: near miss: close to README.md (line 5, service=billing)
services/billing/src: wrong type: expected a folder, found a file (line 6, service=billing)
tests/biling/: extra: no line allows this folder
tests/biling/: near miss: close to billing/ (line 13, service=billing)
tests/billing/: missing: expected a folder (line 13, service=billing)
layout-check: 6 violations
```

Notes and near misses are only hints, so they aren't among the violations. Findings that would print
the very same line are one finding: in the report, where the first keeps its place, in the totals,
and among an alternative's violations.

| Exit code | Meaning |
|-|-|
| 0 | The tree fits. Nothing is printed, except that `--known` may leave notes and near misses. |
| 1 | It has violations. |
| 2 | The check couldn't be run, or its report couldn't be written. |
| 3 | No violation was found, but a part of the tree is unchecked. |
| 141 | The report's reader went away, as with `head`. |

## Known violations
An old tree can have too many violations to mend at once. Save today's report outside the tree, and
from then on you only hear of what's new. These commands save the report from above, add a stray
file and check again:

```sh
tmp/layout-check examples/services.layout tmp/demo > tmp/known.txt
touch tmp/demo/notes.txt
tmp/layout-check --known tmp/known.txt examples/services.layout tmp/demo
```

The first check only shows its total, and the second only reports the new file:

```text
layout-check: 6 violations
notes.txt: extra: no line allows this file
layout-check: 1 violation
```

A line of the report that's also a line of that file is left out. The rest keep their order, and the
totals and the exit code go by them. If only notes and near misses are left, they're printed without
totals, and it exits with 0. If the file can't be read, it exits with 2.

Whole lines are compared exactly, apart from a carriage return at the end of one in the file. Lines
that match nothing are passed over, so the file can have comments. It doesn't affect which
alternative is explained, or which near misses are found. An unchecked line is never left out, since
what couldn't be read may hide new violations.

## Writing a layout
Each line names entries of one folder, as `NAME [KIND] [COUNT] [except NAME...]`. The lines that are
indented under a folder say what it holds, and anything else in it is extra. A folder with no lines
under it may hold anything. A word that starts with `#` begins a comment.

| Write | For |
|-|-|
| `a`, `a/`, `a link`, `a any` | A regular file, a folder, a symbolic link, or any kind of entry |
| `*`, `?` | Any run of characters, and one character. Both match a leading dot |
| `{name}` | A placeholder, which is one character or more |
| `"a b"`, `'*'` | Plain text, for a space, a special character or a name such as `"ignore"` |
| `optional`, `forbidden`, `exactly 2`, `at least 1`, `at most 3`, `2 to 5` | How many entries must fit |
| `except a *.b c/` | Names that this line doesn't apply to |
| `...` on its own line | This folder may hold other entries too |
| `ignore a *.b c/` | Names to overlook, in this folder and below. An exact name still finds them |
| `one of` | Alternatives, indented under it. Each is a line, or `all of` with several under that |
| `**/`, `{dir**}/` | This folder and every one below it. See "Any depth" |

**Counts.** Without one, an exact name is required, and a name with a wildcard or a new placeholder
may fit any number of entries, even none. An entry counts for every line that it fits, so use
`except` to keep lines apart:

```layout
{unit}.py except test_*
test_{unit}.py
```

**Placeholders.** The first line that has a placeholder captures it from real names. Inside that
folder it keeps its value. Any later line with it applies once for each captured value, and its
count is for each value. Values that were captured together, such as a team and its services, stay
together, and others come in every combination. What's captured inside one match of a folder line
makes no obligation inside another match of that line.

A misspelled placeholder would turn its obligation off. So a layout is refused if two placeholders
have different names that are at most one edit apart, ignoring case, and the longer has four
characters or more, as with `{service}` and `{servce}`. An edit adds, drops or replaces a character,
or swaps two neighbors, and stars aren't part of a name. Names that differ only in digits, such as
`{part1}` and `{part2}`, are allowed.

**The longest value.** Where a line applies once for each value, and an entry fits it for several,
the entry belongs to the longest alone, in bytes. With several such placeholders, their values'
lengths are added up, and if the longest tie, it belongs to each. It's counted, forbidden, called
the wrong type, looked inside and captured from only for the values that it belongs to.

```layout
services/
  {service}/
deploy/
  {service}-*.yaml exactly 1
```

With the services `api` and `api-v2`, api-v2-prod.yaml is api-v2's, and api needs a file of its own.
Only the values that the line applies to in that match compete. Different lines don't, and the rule
doesn't affect an exact name, or a placeholder that an enclosing folder has fixed.

**Alternatives.** Exactly one is used, so an entry of that folder which only another one names is a
violation. When none fits, the one with the fewest violations is explained, and a tie goes to the
first. What an alternative captures can only be used inside it.

An entry counts against the other alternatives even if a line outside the choice requires it. Use
`except` to keep it out of the choice, or here README.md would always rule out index.html:

```layout
README.md
one of
  index.html
  *.md at least 1 except README.md
```

**Unreadable folders** are reported as unchecked. So is a line whose values might be in one, and the
entries that could fit that line aren't called extra. If that line is in an alternative, another one
that doesn't name those entries is unchecked too.

An entry that could fit such a line for longer, unread values is in doubt. It gives no known value
too many, and a value isn't called missing if such entries could make up its count. It isn't looked
inside, and what it would capture counts as unread. A line that forbids it for a known value still
does.

## Any depth
examples/python.layout has a mirror and a ban. Each module needs a test at the same path under
tests/, and there are no key files anywhere:

```layout examples/python.layout
ignore .git/
src/
  {dir**}/
    __init__.py
    {unit}.py except __init__.py
tests/
  {dir**}/
    test_{unit}.py
docs/
**/
  *.pem any forbidden
```

These commands make a tree with a test in the wrong folder and a key among the docs, and check it:

```sh
mkdir -p tmp/python/src/net/http tmp/python/tests tmp/python/docs/old
touch tmp/python/src/__init__.py tmp/python/src/net/__init__.py tmp/python/src/net/http/__init__.py
touch tmp/python/src/net/http/client.py tmp/python/tests/test_client.py tmp/python/docs/old/site.pem
tmp/layout-check examples/python.layout tmp/python
```

The test is missing where it belongs, and extra where it is:

```text
docs/old/site.pem: extra: *.pem is forbidden (line 11)
tests/net/http/test_client.py: missing: expected a file (line 8, dir=net/http, unit=client)
tests/test_client.py: extra: no line allows this file
layout-check: 3 violations
```

The lines under `**/` apply in the folder where it's written, and in every folder below. Each folder
is a match of its own, with its own counts, choices and captures, and a later line outside gets the
values from all of them.

`**/` allows the folders that it enters and the entries that its lines name. Anything else is extra,
unless `...` is under it. In its own folder, the lines beside it allow entries too. It enters every
folder, even one that another line names, but no link or ignored folder. `**/ except vendor/`
neither enters nor allows a folder of that name, at any level.

**Bans.** A `**/` that has `forbidden` lines under it, and nothing else but `ignore`, allows
nothing, and reports no violation but what it forbids. It also searches folders that are extra,
forbidden or free to hold anything. An entry that it forbids isn't also reported as one that no line
allows.

Its `ignore` only narrows the search, and allows nothing either. So a folder with only a ban under
it still needs `...` to hold anything:

```layout
docs/
  ...
  **/
    ignore fixtures/
    *.pem any forbidden
```

**Mirrors.** The first `{dir**}/` works like `**/`, and captures each folder's path from its own
folder, such as `net/http`, or `.` for its own. A later one applies its lines at each of those
paths, with the values that were captured there. It allows those folders and the ones on the way to
them, and enters no others. Its `except` lifts every path through such a folder.
- An absent folder is checked as an empty one, since version control can't hold empty folders. Each
  thing that's required in it is missing, and the folder itself never is.
- Another kind of entry in a folder's place is one wrong type, and nothing below it is reported.
- A stray folder can be a near miss for an absent one beside it.
- If a folder can't be listed, nothing in or below its mirror is extra for want of its names.

`**` and `{dir**}` can only be the whole name of a folder line. That line has no count, needs lines
under it, and can't be anywhere under another. A placeholder can't be written both with and without
the stars.

## Near misses
An entry of the right kind is a near miss if, ignoring case, it's within an edit or two of a name
that has room for it. One that breaks no rule is only a near miss for something that's missing, and
one that has a line's exact name isn't suspected. The fewest edits win, then the first line, then
that line's longest values, and then the first of those.

An entry is *in place* for a value if it counts for that value on a line that applies once for each
value, and that value doesn't have too many there. These names are ruled out, and the entry gets the
closest one that's left, if that's close enough:
- For an entry that's in place, a name that any line asks for with another value of that
  placeholder. With several placeholders, one other value is enough.
- For an entry that may be for a value that couldn't be read, a name with a known value of that
  placeholder.
- For an entry that's in place in the alternative that's explained, a name in another alternative of
  that choice.

So test_api.py isn't a slip for a missing `test_db*.py`, but billing-runbok.md is one for
billing-runbook.md, even if `{service}*.md` has it in place.

## Limits
These can let a mistake through:
- **A known line can hide new trouble.** A known missing folder or wrong type hides what's owed
  inside it, so mend those first. A known extra folder can fill up, unless a ban searches it.
- **A mended violation can come back unnoticed** while its line is known. Save the report again
  after you mend something.
- **A badly misspelled placeholder is a new one, which obliges nothing,** as with `{srvce}` for
  `{service}`, or `{evn}` for `{env}`. Try a new layout on a tree that should fail.
- **`{service}-{env}.yaml` requires nothing if `{env}` is new.** Give it a count, such as
  `at least 1`.
- **Brackets, commas, `|` and `!` are plain text,** so `*.[pP]em forbidden` doesn't find a.pem.
  Write a line for each spelling.
- **`forbidden` covers only the kind that's written,** so where other entries are allowed, a link
  named x.pem gets past `*.pem forbidden`. Write `*.pem any forbidden`.

These can fail a tree that you meant to pass:
- **Known lines go out of date.** Most findings give a line's number, so an edit that renumbers the
  layout makes them new. So is a "too many" whose entries change, even to fewer. Save the report
  again.
- **Two lines that list one folder call each other's entries extra,** as `*/` and `api/` do. Write
  `*/ except api`, and put all that api holds under `api/`. Two `**/` lines do the same below their
  own folder, so put their lines under one.
- **A `one of` is picked for the whole folder, and not for each value,** so one service can't have
  a.yaml while another has b.yml. Write one pattern, such as `{service}.y*ml exactly 1`, or put the
  choice in each service's own folder.
- **A file belongs to the longest value that it fits.** While the service `api-v2` exists,
  api-v2-prod.yaml can't be api's. Use a separator that no value has, as in `{service}.*.yaml`.
- **"Somewhere below" can't be said.** `LICENSE` under `**/` asks for one in every folder.
- **`ignore .git/` doesn't cover a worktree's `.git` file,** so both example layouts fail there.
  Write `ignore .git`.

These only cost a hint or some time:
- **A slip that puts a file in place for another value gets no hint.** With the services `api` and
  `app`, api's test that's misnamed test_app_login.py just counts for app.
- **Some lines take time for each of their names, in each folder.** Otherwise the time goes by the
  size of the tree and of the report, even if an `optional` or `forbidden` line has millions of
  names. The slow ones are a line that requires its names, even in an alternative that isn't picked,
  and a mirror, which goes to each of its paths. So is a line with several captured placeholders,
  until all the values of the later ones can be read.

## What's proved and what's tested
You can rely on the exit code to match what was found: it's proved that a check only passes if no
violation is left and nothing is reported as unchecked, and that `--known` hides nothing but the
lines in its file. The steps that match a name and pick an alternative are proved too, and so is
that a folder which can't be listed is unchecked, and not taken for an empty one. The compiler
checks that the program only reads files. That the steps together find every violation, and make
none up, is only tested, on thousands of random trees. So are reading the layout and the disk,
counting a line's entries and choosing the near misses.

The rest of this section has the details. Each rule is proved of the one step that's responsible for
it, for every input, in runs that don't panic. These gaps apply to them all:
- That the walk through the tree gives each step the right things, and hands on what it finds, is
  mostly only tested.
- Reading the command line and the layout, wording and printing a line, and which entries an
  `ignore` or `except` covers are only tested.
- Where a rule says what's reported or what passes, that's before `--known` leaves anything out,
  except under "Known violations" and "The verdict".
- Nothing is proved about how long a check takes.

**Names and placeholders.**
- A name fits a pattern exactly when it's the pattern's parts in order, with `?` as one character
  and each placeholder as one value that isn't empty. The values that are captured are such values.
  Which ones, where a name fits in several ways, is only tested.
- Putting known values into a pattern changes nothing about what fits it with those values.
- Every line inside a matched folder is checked with values that spell that folder's name, and they
  stay the same until the match ends.
- Looking up a placeholder gives exactly the values that were recorded for the current match. That
  the right lines are recorded and asked, which decides what stays together, is only tested. So is
  that the line is then checked for each value.
- Where a line that requires nothing skips some values, none of those is in the name of an entry
  that it was to look for them in. That skipping them changes no report is only tested.
- No placeholder is accepted if it's a slip for one that was accepted before. Which names count as
  slips, and that every line's placeholders are put to this test, are only tested.

**The longest value.** Where an entry fits a line for some captured values, and the line isn't an
exact name, it's judged not to belong to any shorter ones. That it does belong to the longest, which
entries are in doubt, and measuring a value are only tested.

**Alternatives.** Given what each alternative's lines found, the one picked is the first that's
known to fit, or else the first with the fewest violations. An alternative's violations are those of
its own lines, without repeats, and one for each entry that only the others name. All of the picked
one's are reported, and no other's. A choice only passes if one alternative passes, and that one
names every entry of the choice's folder that any of them names or might name. What the lines find
is only tested.

**Any depth.**
- In each folder that a `**/` or a first `{dir**}/` lists, every subfolder that isn't ignored or
  excepted is queued to be checked. A folder that it or a mirror can't list is reported as
  unchecked. That the whole queue is then checked is only tested.
- In one folder, all the lines under a `{dir**}/` have the same path. Of the names that were
  captured under the first `{dir**}/`, a mirror asks only for those from that same path. Working out
  a folder's path, and which folders a mirror goes to, are only tested.
- A ban itself allows no entry, in any folder. That an `ignore` under it hides nothing from the
  other lines is only tested, and so is which lines are bans.
- Reporting a banned entry as forbidden, and not also as one that no line allows, changes no
  verdict.

That adding a ban never makes a failing tree pass is only tested. It isn't promised for a `{dir**}/`
that takes over a later line's placeholder, and so makes that line a mirror.

**Unreadable folders.** These are for lines without `**`. For those with it, which other lines and
entries an unreadable folder puts in doubt is only tested.
- A folder that can't be listed gives one finding, that it's unchecked. No value is captured inside
  it, so nothing is called missing for one.
- A later line whose values might be in that folder is unchecked too, and the doubt passes on to
  what that line would capture. For values that are captured inside a `one of`, this is only tested.
- An entry that such a line might allow, for a value that couldn't be read, isn't reported as one
  that no line allows. Nor does it count against that line's alternative.

Those steps are proved one at a time. That together they make up no violation, compared with the
same tree when it's all readable, is only tested. So are turning a failed system call into
"unreadable", and telling a deleted folder from an empty one.

**Near misses.** The search for them adds no other kind of finding. They don't count against an
alternative, and adding or removing them changes no verdict. An entry that was found to be in place
for some values of a placeholder is never called a slip for another value. If it may be for an
unread value, it's never called a slip for any value of that placeholder. Finding which entries are
in place is only tested. So are which names are near, which one wins, that no hint is left out, and
the rule on alternatives.

**Repeats.** No two of a check's findings have the same line. Merging them adds no finding, loses no
line and changes no verdict. That the first keeps its place, and that the totals count what's
printed, is only tested.

**Known violations.** A finding is left out exactly when the file that `--known` names has its line
and it isn't an unchecked one, and the rest keep their order. So a violation whose line isn't there
always goes to the report and fails the check, and no file makes a tree pass if a part is reported
as unchecked. Without `--known`, nothing is left out. That the file doesn't change what's found, and
the message for one that can't be read, are only tested.

This only covers what the check finds. Mirrors and bans aside, a folder that's missing or extra is
one violation, whatever it holds or should hold. So while a missing `tests/` is known, a new service
without tests passes.

**The verdict.** It's 0 exactly when the findings that are left are at most notes and near misses, 1
exactly when one of them is a violation, and otherwise 3. The findings go to the report, and once
that's written, the program exits with their verdict. It exits with 2 if the check can't be run or
the report can't be written.

**Extra entries.** A folder without `...` only passes if each entry is ignored, named by a line, or
let off by a `**/`. That a `**/` only does that by its own `...` or `ignore` is only tested. So is
picking and counting a line's entries, which decides what's missing, too many or the wrong type.

The compiler checks that the program only reads files, and the runtime keeps it to its arguments and
the working folder. That it follows no link in the tree is only tested. That a line only takes
values for placeholders in its own name is checked at run time, as the layout is read.

**The tests** compare the checker with a slow model on 17,000 random layouts and trees, of which
4,000 may have deep lines, and make their folders unreadable in turn. For several hundred small
choices, a verdict that's reached without a folder is compared with the one for each of a few things
that it might hold. So are the counts of a line whose entries may be in doubt. Name matching and
edits are compared with plain searches. The hints are compared with the model's on 9,000 samples,
and in small cases with those for each thing that an unreadable folder might hold. On 7,000 samples,
the report is compared with the one that's made without skipping any values. Scripts run the built
program on links, pipes, odd bytes, real permissions, a deleted working folder, long paths, 2,000
levels, a mirror of 100,000 files, 150,000 known lines, 100,000 misnamed files and optional lines
with 25 million names or more.
