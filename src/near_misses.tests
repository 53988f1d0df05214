import ./helpers { findings_of, summary }

fn hints(layout: Str, paths: Str) -> Text {
  found = findings_of(layout, paths).filter_map(finding => {
    :near_miss(wanted) = finding.problem else return none
    "{finding.path} for {wanted.name()}"
  })

  found.join(", ")
}

test "a near miss comes beside the violations, and not in their place" {
  expect summary("README.md", "REDME.md") == "missing README.md, extra REDME.md, near_miss REDME.md"
}

expect hints("README.md", "readme.MD notes.md") == "readme.MD for README.md"
expect hints("*.yaml", "deploy.yml") == "deploy.yml for *.yaml"
expect hints("\{a}/\n\{a}.md", "billing/ biling.md") == "biling.md for billing.md"

test "the closest name wins, and then the first" {
  expect hints("production1\nproduction22", "production22x") == "production22x for production22"
  expect hints("test1\ntest2", "test3") == "test3 for test1"
}

test "there's no hint if following it wouldn't help" {
  expect hints("README.md", "README.md REDME.md") == ""
  expect hints("docs/", "doc") == ""
  expect hints("*.yaml except a.yaml", "a.yaml") == ""
  expect hints("one of\n  Dockerfile\n  compose.yaml", "Dockerfile compose.yml") == ""
}

test "an allowed entry is suspected only if something is missing" {
  rest = each("...", "*.md", `{page}.md`)
  expect hints("README.md\n{rest}", "REDME.md") == "REDME.md for README.md"
  expect hints("README.md optional\n{rest}", "REDME.md") == ""
}

test "an entry that's asked for isn't a slip" {
  expect hints("test1\ntest2", "test1") == ""
  expect hints("\{a}.c\n\{a}.h", "main.c") == ""
}

test "when no alternative fits, any of them may have been meant" {
  layout = "one of\n  Dockerfile\n  compose.yaml" + each("", "\n...")
  expect hints(layout, "compose.yml") == "compose.yml for compose.yaml"
}

test "a near miss doesn't count against an alternative" {
  layout = "one of\n docs/\n  index.md\n  ...\n all of\n  docs/\n  NOTES"
  expect summary(layout, "docs/indx.md")
    == "closest_is_2 , missing docs/index.md, near_miss docs/indx.md"
}

test "a slip is pointed out even if a placeholder captures it" {
  layout = "\{unit}.py except test_*\ntest_\{unit}.py"
  expect hints(layout, "billing.py tset_billing.py") == "tset_billing.py for test_billing.py"
}

// Each name that's one edit away, in the part before the dot.
fn slips(name: Str) -> List<Text> {
  var all = List<Text>()
  for at in 0..name.find_or_end('.') - 1 {
    swapped = name[at + 1..at + 2] + name[at..at + 1] + name[at + 2..]
    endings: List<Text> = [name[at + 1..], "z{name[at..]}", "z{name[at + 1..]}", swapped]
    all.append(endings.map(ending => name[..at] + ending))
  }

  all
}

test "each slip for a missing name is pointed out, whichever line allows it" {
  wanted = each("on_duty.md", `on_{topic}.md`)
  other = each("", "...", "*.md", `{page}.md`, `{first}{rest}`, "ignore *.md")
  for slip in slips("on_duty.md") {
    expect hints("\{topic}.txt\n{wanted}\n{other}", "duty.txt {slip}") == "{slip} for on_duty.md"
  }
}

test "an entry isn't a slip for what it asks for, or for what its neighbor does" {
  layout = each("", "*.c\n", "\{any}\n") + "\{a}.c\n\{a}.h"
  expect hints(layout, "module_01.c module_02.c " + each("", "module_01.h")) == ""
  expect hints("one of\n main.c forbidden\n all of\n  \{a}.c\n  \{a}.h", "main.c") == ""
}

// The values of {x} are the files in the folders of x/.
const source = "x/\n */\n  \{x}\n"

test "a file that may be an unread service's isn't a slip for a known one's" {
  paths = "x/a/db x/b/! test_api.py test_billing.py test_search.py"
  expect hints(source + `test_{x}*.py at least 1`, paths) == ""
}
