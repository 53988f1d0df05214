// What `**/` does.
import server/scenarios
import ./helpers { summary }
import ./main { broken, expect_run }

test "the lines under ** apply in its own folder and in every one below" {
  layout = "src/\n **/\n  README"
  expect summary(layout, "src/README src/a/README src/a/b/README") == ""
  expect summary(layout, "src/a/README src/a/b/x")
    == "missing src/README, missing src/a/b/README, extra src/a/b/x"
}

test "each folder has its own counts, choices and captures" {
  expect summary("**/\n *.c exactly 1", "a.c d/b.c d/e/a.c d/e/b.c") == "too_many d/e/*.c"
  expect summary("**/\n one of\n  a\n  b", "a d/b d/e/a") == ""
  expect summary("**/\n \{x}.c\n \{x}.h", "one.c one.h d/two.c d/d/two.h")
    == "extra d/d/two.h, missing d/two.h"
}

test "a later line gets the values from every folder" {
  layout = "*/\n src/\n  **/\n   \{x}.c\n \{x}.md"
  expect summary(layout, "p/src/a.c p/src/d/e/b.c q/src/d/c.c")
    == "missing p/a.md, missing p/b.md, missing q/c.md"
}

test "the lines beside ** only allow entries in its own folder" {
  beside = each("x", "...")
  layout = each("{beside}\n**/\n *.c", "**/\n *.c\n{beside}")
  expect summary(layout, "x a.c d/x") == "extra d/x"
}

test "... and ignore under ** hold in its own folder and below, and not after it" {
  expect summary("**/\n ...", "x d/x") == ""
  expect summary("**/\n ignore x\n a", "a x/! d/a d/x") == ""
  expect summary("**/ except d\n ignore x\nd/\n a\n? forbidden", "x d/a d/x")
    == "extra d/x, forbidden x"
}

test "** enters no link, ignored folder or excepted one" {
  expect summary("**/\n a\n * link", "a d@") == ""
  expect summary("ignore .git/\n**/\n a", "a .git/! d/a d/.git/x") == ""
  expect summary("**/ except v\n a", "a v/! d/a d/v/x") == "extra d/v/, extra v/"
  expect summary("**/ except v/\n a\n v/ optional", "a v/x d/a d/v/x") == ""
  expect summary("v/\n **/ except v/\n  a", "v/") == "missing v/a"
}

test "** enters a folder that another line names" {
  expect summary("docs/\n**/\n *.c", "docs/x") == "extra docs/x"
  expect summary("**/\n old/ forbidden\n *.c", "old/x") == "forbidden old/, extra old/x"
}

test "in an alternative, ** names the folders that it enters, and doesn't open one if it loses" {
  layout = "one of\n **/\n  a\n  ...\n b"
  expect summary(layout, "a x d/a") == ""
  expect summary(layout, "b x") == "extra x"
  expect summary(layout, "b d/") == "closest_is_5 , mixed d/"
}

test "** opens the choice's folder if its alternative fits, wherever that's written" {
  (opens, closed) = (" **/\n  ...\n", " b optional\n")
  expect summary("one of\n" + each(opens + closed, closed + opens), "x") == ""
}

test "an entry that only an unchecked alternative would allow is neither extra nor passed" {
  opens = " all of\n  d/\n   a\n  **/ except d\n   ...\n"
  closed = each(" d/\n", " d/\n  b\n")
  layout = "ignore y\none of\n" + each(opens + closed, closed + opens)
  expect summary(layout, "x d/a") == ""
  expect summary(layout, "x d/!") == "unreadable d/"
  expect summary("ignore y\none of\n{opens} d/", "y d/!") == ""
}

test "an unchecked alternative that opens the folder is still broken by another's entry" {
  expect summary("one of\n **/\n  ...\n b", "b d/!") == "closest_is_2 , mixed b, unreadable d/"
}

test "a folder that ** can't list is unchecked, and only casts doubt outside it" {
  layout = "src/\n **/\n  \{x}.c\n  \{x}.h\n\{x}.md"
  expect summary(layout, "src/a/b/! src/z/y.h y.md")
    == `unreadable src/a/b/, extra src/z/y.h, unknown_values {x}.md`
  expect summary(layout, "src/! y.md") == `unreadable src/, unknown_values {x}.md`
}

test "** reaches the bottom of 2,000 levels" {
  bottom = "d/".repeat(2000)
  expect summary("**/\n *.c", "{bottom}x {bottom}y/!") == "extra {bottom}x, unreadable {bottom}y/"
}

// The rest run the real main, and expect all that it prints.

test "each folder under ** is a match of its own" with scenarios {
  layout = `
    README.md
    **/
      {unit}.c
      {unit}.h
      one of
        Makefile
        BUILD
    `
  files = "README.md Makefile main.c main.h lib/BUILD lib/README.md lib/queue.c lib/sys/queue.h"
  lines = `
    lib/README.md: extra: no line allows this file
    lib/queue.h: missing: expected a file (line 4, unit=queue)
    lib/sys/: note: no alternative fits (line 5), and the one on line 6 is closest
    lib/sys/Makefile: missing: expected a file (line 6)
    lib/sys/queue.h: extra: no line allows this file
    `
  expect_run(layout, files, broken("4 violations", lines))
}
