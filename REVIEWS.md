# Reviews

## 2027-01-07, of e6b2091
Two bugs, both about time. I found no wrong verdict and no panic.

**What I tried,** all on the built program:
- About 60 small layouts by hand: bans with `ignore`, mirrors, choices, the longest value, a project
  inside another, links, and names with odd bytes, newlines and backslashes.
- `--known` with a pipe from the program itself, a link, a file that's cut short, CR LF, a
  byte-order mark, a folder, no file and a file of 384 MB. Also a full and a closed output.
- 14,000 random layouts and trees on disk, of which 6,500 passed or were mended until they did. Each
  had some of its lines made known, and folders closed by their permissions. Failing ones got a ban
  with `ignore` at the top. No line was repeated, no closed folder turned a pass into a violation
  or a violation into a pass, no ban made a tree pass, and `--known` left the right lines.
- 2,000 runs while a folder was being swapped for a link out of the tree. None followed it.
- Trees of up to 200,000 files, which is where the bugs are. Up to four runs shared four cores.

### Bug 1: a large folder of misnamed files takes minutes, even where the tree passes
A data set has 50,000 images with random UUIDs for names, and a label for each:

    mkdir -p data/images data/labels
    python3 -c "
    import uuid
    for _ in range(50000):
        name = uuid.uuid4()
        open(f'data/images/{name}.jpg', 'w'); open(f'data/labels/{name}.txt', 'w')"

The layout asks for labels in another format:

    images/
      {id}.jpg
    labels/
      {id}.json

**Right:** 50,000 missing and 50,000 extra files, in a few seconds. With `{id}.txt` on the last
line, the same tree takes 0.3 s. test/large.sh allows 20 s for 50,000 names that are all wrong, and
an old tree with many violations is what `--known` is for.

**Seen:** the right report, with no near miss in it, after **265 s**. 5,000 images take 6 s, and
20,000 take 50 s. With 100,000 numbered names, as in `000000012345.jpg`, it takes **283 s**.

The tree fits this layout, but the program takes **260 s** to print nothing and exit with 0:

    images/
      {id}.jpg
    one of
      labels/
        {id}.json
      labels/
        {id}.txt

### Bug 2: a captured name under a later `**/` takes minutes on a tree that passes
A repository has 4,000 packages of 10 modules, each with its test:

    python3 -c "
    import os
    for p in range(4000):
        os.makedirs(f'repo/src/pkg{p}'); os.makedirs(f'repo/tests/pkg{p}')
        for m in range(10):
            open(f'repo/src/pkg{p}/mod{p}_{m}.py', 'w')
            open(f'repo/tests/pkg{p}/test_mod{p}_{m}.py', 'w')"

The layout says that a test may be in any folder, but has to be named for a module:

    src/
      **/
        {unit}.py
    tests/
      **/
        test_{unit}.py optional

**Right:** exit with 0 in a few seconds. There's nothing to report, and the stricter layout with two
`{dir**}/` lines checks the same tree in 0.4 s.

**Seen:** it exits with 0 after **138 s**. A quarter of the tree takes 8 s. A ban is as slow: with
a free `tests/`, and `{unit}.pyc forbidden` under a `**/` at the top, it takes **111 s**.

### For the owner to decide
I saw each of these. They follow the rules as written, but could hurt a user. The first three let
something new through with exit code 0.
1. **A known missing folder hides all that's later owed inside it.** With examples/services.layout
   and no `tests/`, save the report. A new service without tests then passes under `--known`.
2. **A known extra folder can fill up or decay.** That includes one which "belongs to" another
   alternative: with a Dockerfile and a known `k8s/`, its deployment file can be swapped for junk.
3. **A mended violation can come back unnoticed,** for as long as its line is in the file. Nothing
   says that a line no longer matches.
4. **Mending a part of a known violation fails the check.** README.md says so of "too many", but it
   also happens when `*.md at least 3` goes from "found 1" to "found 2", and when a new file makes
   another alternative the closest. A folder that becomes unreadable can do the latter too, as
   NOTES.md says.
5. **An unchecked line in the file still exits with 3,** though the ticket leaves out any line
   that's there. So a tree with one folder that's always closed can't pass by `--known`. This is
   NOTES.md's first open question.
6. **A file that an editor saved with a byte-order mark loses its first line,** which fails as new.
7. **A ban can miss or allow things without a word.**
   - `*.[pP]em forbidden` is accepted, and doesn't find a.pem.
   - `*.pem forbidden` passes a link named x.pem.
   - `ignore *.pem` beside the ban turns it off.
   - With its forbidden lines in a `one of` or under a folder line, it's no ban, and so allows stray
     empty folders. So does a `**/` with only `ignore` under it.
8. **`ignore *~ #*# .git/` only ignores `*~`,** since the rest is a comment.
9. **Two `**/` lines don't add up below their own folder.** With `*.c` under one and `*.h` under the
   other, a.c and a.h pass at the top, and both are extra in a subfolder.

The other limits that README.md and NOTES.md name behaved as they say, where I tried them:
renumbered lines, the longest value, a slip that's in place for another value, `k/a` with `k/b`, and
a ban that makes a failing tree pass by taking over `{dir**}`, which the owner has settled.
