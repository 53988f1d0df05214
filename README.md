# layout-check
Holds a folder tree to a written layout, where names captured in one place create obligations in
another. It reports missing, extra and wrongly typed entries, and points out likely typing mistakes.

    stet build -o tmp/layout-check
    tmp/layout-check LAYOUT [FOLDER]

| Exit code | Meaning |
|-|-|
| 0 | The tree fits. Nothing is printed. |
| 1 | It has violations. |
| 2 | The check couldn't be run, or its report couldn't be written. |
| 3 | No violation was found, but a part of the tree is unchecked. |

## An example
examples/services.layout says that every service needs a readme, exactly one deployment file and a
matching test folder:

    ignore .git/ *~

    services/
      {service}/ at least 1
        README.md
        src/
        one of
          Dockerfile
          k8s/
            deploy.* exactly 1

    tests/
      {service}/
        test_*.py at least 1

These commands make a tree with a few slips in it, and check it:

    mkdir -p tmp/demo/services/billing tmp/demo/tests/biling
    touch tmp/demo/services/billing/REDME.md tmp/demo/services/billing/src
    tmp/layout-check examples/services.layout tmp/demo

The findings are sorted by path, and the total goes to standard error:

    services/billing/: note: no alternative fits (line 7), and the one on line 8 is closest
    services/billing/Dockerfile: missing: expected a file (line 8, service=billing)
    services/billing/README.md: missing: expected a file (line 5, service=billing)
    services/billing/REDME.md: extra: no line allows this file
    services/billing/REDME.md: near miss: close to README.md (line 5, service=billing)
    services/billing/src: wrong type: expected a folder, found a file (line 6, service=billing)
    tests/biling/: extra: no line allows this folder
    tests/biling/: near miss: close to billing/ (line 13, service=billing)
    tests/billing/: missing: expected a folder (line 13, service=billing)
    layout-check: 6 violations

## Writing a layout
Each line names entries of one folder, as `NAME [KIND] [COUNT] [except NAME...]`. The lines that are
indented under a folder say what it holds, and anything else in it is extra. A folder with no lines
under it may hold anything. A word that starts with `#` begins a comment.

| Write | For |
|-|-|
| `a`, `a/`, `a link`, `a any` | A regular file, a folder, a symbolic link, or any kind of entry |
| `*`, `?` | Any run of characters, and one character. Both match a leading dot |
| `{name}` | A placeholder, which is one character or more |
| `"a b"`, `'*'` | Plain text, for a space, a special character or a name such as `"ignore"` |
| `optional`, `forbidden`, `exactly 2`, `at least 1`, `at most 3`, `2 to 5` | How many entries must fit |
| `except a *.b c/` | Names that this line doesn't apply to |
| `...` on its own line | This folder may hold other entries too |
| `ignore a *.b c/` | Names to overlook, in this folder and below. An exact name still finds them |
| `one of` | Alternatives, indented under it. Each is a line, or `all of` with several under that |

**Counts.** Without one, an exact name is required, and a name with a wildcard or a new placeholder
may fit any number of entries, even none. An entry counts for every line that it fits, so use
`except` to keep lines apart:

    {unit}.py except test_*
    test_{unit}.py

**Placeholders.** The first line that has a placeholder captures it from real names. Inside that
folder it keeps its value. Any later line with it applies once for each captured value, and its count
is for each value. Values that were captured together, such as a team and its services, stay
together, and others come in every combination. What's captured inside one match of a folder line
makes no obligation inside another match of that line.

**Alternatives.** Exactly one is used, so an entry that only another one names is a violation. When
none fits, the one with the fewest violations is explained, and a tie goes to the first. What an
alternative captures can only be used inside it.

**Unreadable folders** are reported as unchecked. So is a line whose values might be in one, and the
entries that could fit that line aren't called extra.

## What's proved and what's tested
Proved, for every input:
- When a name is found to fit a pattern, it's cut into pieces that make up the whole name, literal
  parts are equal, and a placeholder that's repeated has the same piece each time. Finding every name
  that fits, and carrying values from line to line, are only tested.
- Given how many violations and unchecked parts each alternative has, the one picked is the first
  that fits, or else the first with the fewest violations. The counting is only tested.
- Checking a folder that couldn't be listed gives one finding, that it's unreadable. Its effect on
  other folders is only tested.
- The verdict is 0 exactly when the findings are at most notes and near misses, and 1 exactly when
  one of them is a violation. Printing it and exiting with it are only tested.

The compiler checks that the program only reads files, and the runtime keeps it to its arguments and
the working folder.

The rest is tested. The checker is compared with a slow model on 5,000 random layouts and trees, and
their folders are made unreadable in turn. Name matching and near misses are compared with plain
searches. Scripts run the built program on links, pipes, odd bytes, real permissions, long paths and
100,000 files.
