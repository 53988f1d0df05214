import server/scenarios { run_command, write_file }
import ./helpers { summary }
import ./main { broken, expect_run, with_tree }

test "missing, extra and wrongly typed entries" {
  layout = "README.md\nsrc/\n  main.c"
  expect summary(layout, "README.md src/main.c") == ""
  expect summary(layout, "") == "missing README.md, missing src/"
  expect summary(layout, "README.md src/x old/y") == "extra old/, missing src/main.c, extra src/x"
  expect summary(layout, "README.md/ src") == "wrong_type README.md/, wrong_type src"
  expect summary(layout, "README.md@ src@") == "wrong_type README.md, wrong_type src"
}

test "kinds" {
  expect summary("a link\nb any\nc any", "a@ b/ c") == ""
  expect summary("a link", "a") == "wrong_type a"
  expect summary("a optional\n...", "a/") == "wrong_type a/"
  expect summary("*.md", "a.md/") == "wrong_type a.md/"
  expect summary("*.md\n...", "a.md/") == ""
  expect summary("*/\nREADME.md", "README.md a/") == ""
}

test "counts" {
  expect summary("*.yaml exactly 1", "") == "missing *.yaml"
  expect summary("*.yaml exactly 1", "a.yaml") == ""
  expect summary("*.yaml exactly 1", "a.yaml b.yaml") == "too_many *.yaml"
  expect summary("a* 2 to 3\nb", "a ab b") == ""
  expect summary("a optional\n*.md", "") == ""
}

test "a forbidden entry is reported once, whatever else allows it" {
  expect summary("*.bak forbidden", "a.bak b.bak") == "forbidden a.bak, forbidden b.bak"
  expect summary("*\n*.bak forbidden", "a.bak b") == "forbidden a.bak"
  expect summary("build forbidden\n...", "build/") == ""
}

test "a link is only forbidden by a line for its kind, or for any" {
  expect summary("*.pem forbidden\n...", "x.pem@") == ""
  expect summary("*.pem {each("link", "any")} forbidden\n...", "x.pem@") == "forbidden x.pem"
}

test "an entry counts for every line that it fits" {
  expect summary("*.md exactly 1\nREADME.md", "README.md") == ""
  expect summary("*/\n  a\n  ...\nx/\n  b\n  ...", "x/") == "missing x/a, missing x/b"
}

test "a placeholder keeps its value inside the folder that it named" {
  layout = "\{name}/\n  \{name}.c"
  expect summary(layout, "a/a.c b/b.c") == ""
  expect summary(layout, "a/b.c b/b.c") == "missing a/a.c, extra a/b.c, near_miss a/b.c"
}

test "an unreadable folder is unchecked, and its neighbors are still checked" {
  expect summary("*/\n  README.md", "a/! b/") == "unreadable a/, missing b/README.md"
  expect summary("README.md", "!") == "unreadable "
}

test "a folder with no rules of its own isn't read" { expect summary("a/", "a/!") == "" }

test "an exception doesn't count for its line" {
  layout = "\{unit}.py except test_* __init__.py\ntest_\{unit}.py\n__init__.py"
  expect summary(layout, "a.py test_a.py __init__.py") == ""
  expect summary(layout, "a.py test_b.py __init__.py")
    == "missing test_a.py, extra test_b.py, near_miss test_b.py"
}

test "an exception lifts an obligation" {
  expect summary("\{a}/\n\{a}.md except old.md", "new/ old/") == "missing new.md"
}

test "an ignored entry isn't extra, counted, captured or forbidden, at any depth" {
  expect summary("\{a}/ exactly 1\n  b\nignore .* *~", ".git/! a/b a/b~") == ""
  expect summary("ignore keep.o\n*.o forbidden", "keep.o") == ""
  expect summary("ignore build/", "build") == "extra build"
  expect summary("a/\n  ignore x\nb/\n  y optional", "a/x b/x") == "extra b/x"
}

test "an exact name finds an ignored entry" {
  expect summary("ignore .*\n.gitignore", ".gitignore .git/") == ""
  expect summary("ignore .*\n.env forbidden", ".env") == "forbidden .env"
}

test "a folder that's excepted isn't forbidden by an exact name" {
  layout = ".env any forbidden except .env/\n..."
  expect summary(layout, ".env") == "forbidden .env"
  expect summary(layout, ".env/") == ""
}

test "a line finds the same with an entry that it excepts as without it" {
  name = each("x", "?", `{known}`, `{known}*`)
  kind = each("", "/", " link", " any")
  count = each("", "optional", "forbidden", "at least 1")
  (exception, entry) = each(("x", "x"), ("x", "x/"), ("*", "x@"), ("x/", "x/"), ("*/", "x/"))
  layout = "src/\n  \{known}\n{name}{kind} {count} except {exception}\n..."
  expect summary(layout, "src/x {entry}") == summary(layout, "src/x")
}

// The rest run the real main, and expect all that it prints.

test "kinds and counts are each reported in their own words" with scenarios {
  layout = `
    # A release
    README.md
    src/
    *.tar 2 to 3
    *.sig at most 1
    notes any
    `
  files = "README.md/x src a.tar a.sig b.sig notes/x"
  lines = `
    *.sig: too many: expected at most 1 file, found 2: a.sig, b.sig (line 5)
    *.tar: missing: expected 2 to 3 files, found 1 (line 4)
    README.md/: wrong type: expected a file, found a folder (line 2)
    src: wrong type: expected a folder, found a file (line 3)
    `
  expect_run(layout, files, broken("4 violations", lines))
}

test "a quoted name is plain text, and an exact one finds what's ignored" with scenarios {
  layout = `
    ignore .* *~
    .gitignore
    .env forbidden
    "read me.txt"
    '*.md' optional
    `
  lines = `
    .env: extra: .env is forbidden (line 3)
    guide.md: extra: no line allows this file
    `
  with_tree(layout, ".gitignore .env .cache/x guide.md", () => {
    for name in ["read me.txt", "read me.txt~"] { write_file("tree/{name}", "") }
    expect run_command("layout tree") == broken("2 violations", lines)
  })
}
