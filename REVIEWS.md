# Reviews

## 2027-01-07, of e6b2091
Two bugs, both about time. I found no wrong verdict and no panic.

**What I tried,** all on the built program:
- About 60 small layouts by hand: bans with `ignore`, mirrors, choices, the longest value, a project
  inside another, links, and names with odd bytes, newlines and backslashes.
- `--known` with a pipe from the program itself, a link, a file that's cut short, CR LF, a
  byte-order mark, a folder, no file and a file of 384 MB. Also a full and a closed output.
- 14,000 random layouts and trees on disk, of which 6,500 passed or were mended until they did. Each
  had some of its lines made known, and folders closed by their permissions. Failing ones got a ban
  with `ignore` at the top. No line was repeated, no closed folder turned a pass into a violation
  or a violation into a pass, no ban made a tree pass, and `--known` left the right lines.
- 2,000 runs while a folder was being swapped for a link out of the tree. None followed it.
- Trees of up to 200,000 files, which is where the bugs are. Up to four runs shared four cores.

### Bug 1: a large folder of misnamed files takes minutes, even where the tree passes
A data set has 50,000 images with random UUIDs for names, and a label for each:

    mkdir -p data/images data/labels
    python3 -c "
    import uuid
    for _ in range(50000):
        name = uuid.uuid4()
        open(f'data/images/{name}.jpg', 'w'); open(f'data/labels/{name}.txt', 'w')"

The layout asks for labels in another format:

    images/
      {id}.jpg
    labels/
      {id}.json

**Right:** 50,000 missing and 50,000 extra files, in a few seconds. With `{id}.txt` on the last
line, the same tree takes 0.3 s. test/large.sh allows 20 s for 50,000 names that are all wrong, and
an old tree with many violations is what `--known` is for.

**Seen:** the right report, with no near miss in it, after **265 s**. 5,000 images take 6 s, and
20,000 take 50 s. With 100,000 numbered names, as in `000000012345.jpg`, it takes **283 s**.

The tree fits this layout, but the program takes **260 s** to print nothing and exit with 0:

    images/
      {id}.jpg
    one of
      labels/
        {id}.json
      labels/
        {id}.txt

### Bug 2: a captured name under a later `**/` takes minutes on a tree that passes
A repository has 4,000 packages of 10 modules, each with its test:

    python3 -c "
    import os
    for p in range(4000):
        os.makedirs(f'repo/src/pkg{p}'); os.makedirs(f'repo/tests/pkg{p}')
        for m in range(10):
            open(f'repo/src/pkg{p}/mod{p}_{m}.py', 'w')
            open(f'repo/tests/pkg{p}/test_mod{p}_{m}.py', 'w')"

The layout says that a test may be in any folder, but has to be named for a module:

    src/
      **/
        {unit}.py
    tests/
      **/
        test_{unit}.py optional

**Right:** exit with 0 in a few seconds. There's nothing to report, and the stricter layout with two
`{dir**}/` lines checks the same tree in 0.4 s.

**Seen:** it exits with 0 after **138 s**. A quarter of the tree takes 8 s. A ban is as slow: with
a free `tests/`, and `{unit}.pyc forbidden` under a `**/` at the top, it takes **111 s**.

### For the owner to decide
I saw each of these. They follow the rules as written, but could hurt a user. The first three let
something new through with exit code 0.
1. **A known missing folder hides all that's later owed inside it.** With examples/services.layout
   and no `tests/`, save the report. A new service without tests then passes under `--known`.
2. **A known extra folder can fill up or decay.** That includes one which "belongs to" another
   alternative: with a Dockerfile and a known `k8s/`, its deployment file can be swapped for junk.
3. **A mended violation can come back unnoticed,** for as long as its line is in the file. Nothing
   says that a line no longer matches.
4. **Mending a part of a known violation fails the check.** README.md says so of "too many", but it
   also happens when `*.md at least 3` goes from "found 1" to "found 2", and when a new file makes
   another alternative the closest. A folder that becomes unreadable can do the latter too, as
   NOTES.md says.
5. **An unchecked line in the file still exits with 3,** though the ticket leaves out any line
   that's there. So a tree with one folder that's always closed can't pass by `--known`. This is
   NOTES.md's first open question.
6. **A file that an editor saved with a byte-order mark loses its first line,** which fails as new.
7. **A ban can miss or allow things without a word.**
   - `*.[pP]em forbidden` is accepted, and doesn't find a.pem.
   - `*.pem forbidden` passes a link named x.pem.
   - `ignore *.pem` beside the ban turns it off.
   - With its forbidden lines in a `one of` or under a folder line, it's no ban, and so allows stray
     empty folders. So does a `**/` with only `ignore` under it.
8. **`ignore *~ #*# .git/` only ignores `*~`,** since the rest is a comment.
9. **Two `**/` lines don't add up below their own folder.** With `*.c` under one and `*.h` under the
   other, a.c and a.h pass at the top, and both are extra in a subfolder.

The other limits that README.md and NOTES.md name behaved as they say, where I tried them:
renumbered lines, the longest value, a slip that's in place for another value, `k/a` with `k/b`, and
a ban that makes a failing tree pass by taking over `{dir**}`, which the owner has settled.

## 2027-01-07, a second review, of 2dd8d88
Three bugs: one of memory, one of time, and a small one that gives a wrong pass. I found no panic.
The code is the same as in the review above, so its two bugs still stand.

**What I tried,** all on the built program, and where that review didn't look:
- About 70 small layouts by hand: placeholders that are joined, reused or misspelled, a mirror that
  meets a folder line, exceptions on a line with values, and what else a known line can hide.
- A mirror of folders named with each possible byte, with escape code points and with 255 bytes
  that aren't UTF-8, down to 70 levels. Its report also went back in through `--known`.
- Odd arguments, pipes that stall for 75 s, a non-blocking output, a full or closed standard error,
  signals, 4 to 8 file descriptors, and 400 runs while a required file was being replaced.
- 19,600 random layouts and trees on disk. Each gave the same report for two projects under a `*/`
  as for each alone. Without `...` or `ignore` at its top, each kept its violations in a `one of`.
- Memory, and 20 large inputs of other shapes, such as a layout of 100,000 lines, a choice of 30
  and a mirror of 10,000 closed folders.

### Bug 3: an optional name with two placeholders takes gigabytes, on a small tree that passes
Each grant has to name a real user and a real project:

    users/
      {user}/
    projects/
      {project}/
    grants/
      {user}-{project}.json optional

There are 5,000 of each, so the tree has 15,000 entries:

    mkdir -p tree/users tree/projects tree/grants
    python3 -c "
    import os
    for i in range(5000):
        os.mkdir(f'tree/users/user{i}'); os.mkdir(f'tree/projects/proj{i}')
        open(f'tree/grants/user{i}-proj{i}.json', 'w')"

**Right:** exit with 0 in a moment and in little memory, since no pair is owed anything. With
`{user}-*.json` on the last line, the same tree takes 0.1 s and 20 MB.

**Seen:** it exits with 0 after 15 s and **8.5 GB**. One stray grants/notes.txt triples the memory.
I stopped two runs at 14 GB, before they had printed anything, to spare the machine.

| Of each | Tree fits | With the stray file |
|-|-|-|
| 1,000 | 0.7 s, 0.3 GB | 3 s, 1.0 GB |
| 2,000 | 2 s, 1.4 GB | 11 s, 4.0 GB |
| 4,000 | 13 s, 5.5 GB | stopped at 14 GB |
| 10,000 | stopped at 14 GB | not tried |

### Bug 4: missing files alone can take minutes, with no misnamed file in the tree
This may be bug 1 by another way. One folder has 50,000 images, and half have their label so far:

    mkdir data
    python3 -c "
    import uuid
    for i in range(50000):
        name = uuid.uuid4()
        open(f'data/{name}.jpg', 'w')
        if i < 25000: open(f'data/label_{name}.json', 'w')"

The layout is:

    {id}.jpg
    *{id}*.json at least 1

**Right:** 25,000 missing files, in a few seconds. With `label_{id}.json` on the last line, that
takes 0.6 s. With the layout as it is and every label there, the check takes 0.4 s.

**Seen:** 25,000 violations, after **150 s**.

Bug 1 also needs fewer files if the names are Chinese. With 10,000 titles of 8 random characters,
and `.pdf` for `.html`, it takes 45 s, with two other runs on the machine.

### Bug 5: a working folder that's been deleted is checked as an empty one, and can pass
A build replaces dist/ while a shell is in it. ban.layout is:

    ...
    **/
      *.pem any forbidden

And the shell runs:

    mkdir dist; cd dist
    rm -r ../dist; mkdir ../dist; touch ../dist/key.pem
    layout-check ../ban.layout

**Right:** exit with 2, as NOTES.md says of a top folder that doesn't exist, or else with 3, as for
a folder that vanishes. Nothing was checked, so it shouldn't pass.

**Seen:** it prints nothing and **exits with 0**, and likewise if dist/ isn't made again. With
`"$PWD"` as the folder, it finds key.pem. With examples/services.layout, it calls services/ and
tests/ missing.

### For the owner to decide
I saw each of these too. The first four let something through with exit code 0.

10. **A misspelled placeholder turns its obligation off.** With `{servce}/` under `tests/` in
    examples/services.layout, a service without tests passes. Nothing says that a placeholder is
    only used once.
11. **A second, new placeholder makes a line optional.** `{service}.yaml` asks each service for a
    file, but `{service}-{env}.yaml` passes an empty folder, unless it has `at least 1`.
12. **A known wrong type hides what's owed inside it,** as a known missing folder does. While a
    link at `tests` is known, a new service without tests passes. README.md only names missing and
    extra folders.
13. **More ways for a ban to miss without a word.** `*.pem,*.key forbidden` and
    `*.(pem|key) forbidden` are accepted, and don't find a.pem. `ignore *.pem !prod.pem` still
    ignores prod.pem.
14. **Two lines that list one folder call each other's entries extra.** With `*/` asking for
    README.md and `api/` for openapi.yaml, api/README.md is both required and extra, unless `api/`
    has `...` too. So it is with `{unit}/` under a mirror, when src/ has both net.py and net/.
15. **A `one of` is picked for the whole folder, and not for each value.** With `{service}.yaml` and
    `{service}.yml` as the alternatives, a.yaml with b.yml fails, though each service has exactly
    one deployment file.
16. **Values don't stay together through a third placeholder.** With `{team}/{service}/` and then
    `{service}/{env}.yaml`, a later `{team}/{env}.csv` asks each team for every other team's envs.
17. **An exception can't excuse a value from a line with a wildcard.**
    `test_{unit}*.py at least 1 except test___init__*.py` still asks for that test, and no file can
    meet it.
18. **Both example layouts fail in a git worktree or submodule,** where `.git` is a file that
    `ignore .git/` doesn't cover.
19. **A second `--known` silently replaces the first,** whose violations then fail as new.
20. **The walk can follow a folder out of the tree,** against rule 6, though NOTES.md names the
    case. I moved the 32nd level out during a check, and then put a key file in it. The file was
    reported under the old path, where it had never been.
