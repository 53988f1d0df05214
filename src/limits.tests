// The limits that README.md lists and that no other file tests, each with the way around it.
import server/scenarios { CommandResult, run_command, write_file }
import ./helpers { services, summary }
import ./main { with_tree }

test "a known wrong type hides what's owed inside it, as a known missing folder does"
    with scenarios {
  with_tree(services + "tests/\n  \{service}/\n", "services/api/a {each("", "tests")}", () => {
    write_file("known.txt", run_command("layout tree").stdout)
    write_file("tree/services/new/a", "")
    expect run_command("--known known.txt layout tree") == CommandResult {}
  })
}

test "two lines that list one folder call each other's entries extra" {
  tree = "api/README.md api/openapi.yaml"
  expect summary("*/\n README.md\napi/\n openapi.yaml", tree)
    == "extra api/README.md, extra api/openapi.yaml"
  expect summary("*/ except api\n README.md\napi/\n README.md\n openapi.yaml", tree) == ""
}

test "so do two ** lines, below their own folder" {
  tree = "a.c a.h d/a.c d/a.h"
  expect summary("**/\n *.c\n**/\n *.h", tree) == "extra d/a.c, extra d/a.h"
  expect summary("**/\n *.c\n *.h", tree) == ""
}

test "a choice is picked for the whole folder, and not for each value" {
  tree = "services/a/ services/b/ a.yaml b.yml"
  expect summary(services + "one of\n \{service}.yaml\n \{service}.yml", tree)
    == "closest_is_4 , missing b.yaml, mixed b.yml"
  expect summary(services + `{service}.y*ml exactly 1`, tree) == ""
}

test "brackets, commas, | and ! are plain text" {
  expect summary("...\n{each("*.[pP]em", "*.pem,*.key", "*.(pem|key)")} forbidden", "a.pem") == ""
  expect summary("ignore *.pem !prod.pem", "prod.pem") == ""
  expect summary("...\n*.pem forbidden\n*.Pem forbidden", "a.pem") == "forbidden a.pem"
}

test "ignore .git/ doesn't cover a worktree's .git file" {
  expect summary("ignore .git/", ".git") == "extra .git"
  expect summary("ignore .git", each(".git", ".git/")) == ""
}

test "a separator that no value has keeps a file from a longer value" {
  tree = "services/api/ services/api-v2/ api.v2-prod.yaml api-v2.prod.yaml"
  expect summary(services + `{service}.*.yaml exactly 1`, tree) == ""
}
