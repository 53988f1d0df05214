import ./helpers { summary }

test "missing, extra and wrongly typed entries" {
  layout = "README.md\nsrc/\n  main.c"
  expect summary(layout, "README.md src/main.c") == ""
  expect summary(layout, "") == "missing README.md, missing src/"
  expect summary(layout, "README.md src/x old/y") == "extra old/, missing src/main.c, extra src/x"
  expect summary(layout, "README.md/ src") == "wrong_type README.md/, wrong_type src"
  expect summary(layout, "README.md@ src@") == "wrong_type README.md, wrong_type src"
}

test "kinds" {
  expect summary("a link\nb any\nc any", "a@ b/ c") == ""
  expect summary("a link", "a") == "wrong_type a"
  expect summary("a optional\n...", "a/") == "wrong_type a/"
  expect summary("*.md", "a.md/") == "wrong_type a.md/"
  expect summary("*.md\n...", "a.md/") == ""
  expect summary("*/\nREADME.md", "README.md a/") == ""
}

test "counts" {
  expect summary("*.yaml exactly 1", "") == "missing *.yaml"
  expect summary("*.yaml exactly 1", "a.yaml") == ""
  expect summary("*.yaml exactly 1", "a.yaml b.yaml") == "too_many *.yaml"
  expect summary("a* 2 to 3\nb", "a ab b") == ""
  expect summary("a optional\n*.md", "") == ""
}

test "a forbidden entry is reported once, whatever else allows it" {
  expect summary("*.bak forbidden", "a.bak b.bak") == "forbidden a.bak, forbidden b.bak"
  expect summary("*\n*.bak forbidden", "a.bak b") == "forbidden a.bak"
  expect summary("build forbidden\n...", "build/") == ""
}

test "an entry counts for every line that it fits" {
  expect summary("*.md exactly 1\nREADME.md", "README.md") == ""
  expect summary("*/\n  a\n  ...\nx/\n  b\n  ...", "x/") == "missing x/a, missing x/b"
}

test "a placeholder keeps its value inside the folder that it named" {
  layout = "\{name}/\n  \{name}.c"
  expect summary(layout, "a/a.c b/b.c") == ""
  expect summary(layout, "a/b.c b/b.c") == "missing a/a.c, extra a/b.c"
}

test "an unreadable folder is unchecked, and its neighbors are still checked" {
  expect summary("*/\n  README.md", "a/! b/") == "unreadable a/, missing b/README.md"
  expect summary("README.md", "!") == "unreadable "
}

test "a folder with no rules of its own isn't read" { expect summary("a/", "a/!") == "" }
