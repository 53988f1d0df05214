import server/scenarios
import ./helpers { summary }
import ./main { broken, expect_run }

const deployment = `
  one of
    Dockerfile
    all of
      chart.yaml
      values.yaml
      templates/
        *.yaml at least 1
  `

test "any one alternative will do" {
  expect summary(deployment, "Dockerfile") == ""
  expect summary(deployment, "chart.yaml values.yaml templates/a.yaml") == ""
}

test "the alternative with the fewest violations is explained" {
  expect summary(deployment, "") == "closest_is_2 , missing Dockerfile"
  expect summary(deployment, "chart.yaml templates/a.yaml") == "closest_is_3 , missing values.yaml"
}

test "a tie goes to the first written" {
  expect summary("one of\n  a\n  b", "") == "closest_is_2 , missing a"
  expect summary("one of\n  b\n  a", "") == "closest_is_2 , missing b"
  expect summary("one of\n  all of\n    a\n    b\n  c\n  d", "") == "closest_is_5 , missing c"
}

test "two alternatives can't be mixed, even where other entries are allowed" {
  rest = each("", "\n...", "\n*")
  expect summary("one of\n  a\n  b" + rest, "a b") == "closest_is_2 , mixed b"
}

test "an alternative that leaves out an entry doesn't hide one that has it" {
  expect summary("one of\n  a\n  all of\n    a\n    b", "a b") == ""
  expect summary("one of\n  a\n  a/", "a/") == ""
}

test "what one alternative forbids isn't thereby allowed in another" {
  expect summary("one of\n  all of\n    a\n    x forbidden\n  b", "b x") == "extra x"
}

test "choices nest" {
  layout = "one of\n  a\n  all of\n    b\n    one of\n      c\n      d"
  expect summary(layout, "b d") == ""
  expect summary(layout, "a d") == "closest_is_2 , mixed d"
  expect summary(layout, "b c d") == "closest_is_3 , closest_is_6 , mixed d"
}

test "an alternative that can't be checked isn't passed, or given up for a broken one" {
  expect summary(deployment, "chart.yaml values.yaml templates/!") == "unreadable templates/"
  expect summary("one of\n  a/\n    b\n  a/", "a/!") == ""
}

test "an alternative isn't passed while another may name an entry that it doesn't" {
  layout = "one of\n all of\n  src/\n   \{unit}\n  \{unit}.md\n all of\n  src/\n  index"
  expect summary(layout, "src/a a.md index") == "closest_is_2 , mixed index"
  expect summary(layout, "src/ a.md index") == "extra a.md"
  expect summary(layout, "src/! a.md index") == `unreadable src/, unknown_values {unit}.md`
  expect summary(layout, "src/! index") == ""
}

test "each value of a placeholder chooses for itself" {
  layout = "\{name}/\n  one of\n    \{name}.c\n    \{name}.go"
  expect summary(layout, "a/a.c b/b.go") == ""
}

test "alternatives can each capture the same placeholder" {
  layout = "one of\n  all of\n    \{a}.c\n    \{a}.h\n  all of\n    \{a}.ml\n    \{a}.mli"
  expect summary(layout, "x.ml x.mli") == ""
  expect summary(layout, "x.ml y.ml x.mli") == "closest_is_5 , missing y.mli"
}

test "an entry of the wrong kind for the alternative's wildcard is called that" {
  expect summary("one of\n  *.md\n  a", "b.md/") == "wrong_type b.md/"
}

test "an entry that's required outside a choice is in it too, unless it's excepted" {
  layout = "README.md\none of\n  index.html\n  *.md at least 1"
  expect summary(layout, "README.md index.html") == "closest_is_3 , mixed README.md"
  expect summary("{layout} except README.md", "README.md {each("index.html", "a.md")}") == ""
}

// The rest run the real main, and expect all that it prints.

test "an entry of a second alternative is extra, even in an open folder" with scenarios {
  layout = `
    one of
      Dockerfile
      compose.yaml
    ...
    `
  files = "Dockerfile compose.yaml notes.txt"
  lines = `
    ./: note: no alternative fits (line 1), and the one on line 2 is closest
    compose.yaml: extra: this belongs to the alternative on line 3, not the one on line 2
    `
  expect_run(layout, files, broken("1 violation", lines))
}

test "if no alternative is there, the first is missing, and the note isn't counted" with scenarios {
  layout = "one of\n  Makefile\n  build.sh\nsrc/\n"
  lines = `
    ./: note: no alternative fits (line 1), and the one on line 2 is closest
    Makefile: missing: expected a file (line 2)
    `
  expect_run(layout, "src/main.c", broken("1 violation", lines))
}
