import server/scenarios
import ./helpers { captures_x, deployments, findings_of, readmes, services, summary, two_services }
import ./main { broken, expect_run }

fn hints(layout: Str, paths: Str) -> Text {
  found = findings_of(layout, paths).filter_map(finding => {
    :near_miss(wanted) = finding.problem else return none
    "{finding.path} for {wanted.name()}"
  })

  found.join(", ")
}

test "a near miss comes beside the violations, and not in their place" {
  expect summary("README.md", "REDME.md") == "missing README.md, extra REDME.md, near_miss REDME.md"
}

expect hints("README.md", "readme.MD notes.md") == "readme.MD for README.md"
expect hints("*.yaml", "deploy.yml") == "deploy.yml for *.yaml"
expect hints("\{a}/\n\{a}.md", "billing/ biling.md") == "biling.md for billing.md"

test "the closest name wins, and then the first" {
  expect hints("production1\nproduction22", "production22x") == "production22x for production22"
  expect hints("test1\ntest2", "test3") == "test3 for test1"
}

test "there's no hint if following it wouldn't help" {
  expect hints("README.md", "README.md REDME.md") == ""
  expect hints("docs/", "doc") == ""
  expect hints("*.yaml except a.yaml", "a.yaml") == ""
  expect hints("one of\n  Dockerfile\n  compose.yaml", "Dockerfile compose.yml") == ""
}

test "an allowed entry is suspected only if something is missing" {
  rest = each("...", "*.md", `{page}.md`)
  expect hints("README.md\n{rest}", "REDME.md") == "REDME.md for README.md"
  expect hints("README.md optional\n{rest}", "REDME.md") == ""
}

test "an entry that's asked for isn't a slip" {
  expect hints("test1\ntest2", "test1") == ""
  expect hints("\{a}.c\n\{a}.h", "main.c") == ""
}

test "when no alternative fits, any of them may have been meant" {
  layout = "one of\n  Dockerfile\n  compose.yaml" + each("", "\n...")
  expect hints(layout, "compose.yml") == "compose.yml for compose.yaml"
}

test "a near miss doesn't count against an alternative" {
  layout = "one of\n docs/\n  index.md\n  ...\n all of\n  docs/\n  NOTES"
  expect summary(layout, "docs/indx.md")
    == "closest_is_2 , missing docs/index.md, near_miss docs/indx.md"
}

test "a slip is pointed out even if a placeholder captures it" {
  layout = "\{unit}.py except test_*\ntest_\{unit}.py"
  expect hints(layout, "billing.py tset_billing.py") == "tset_billing.py for test_billing.py"
}

// Each name that's one edit away, in the part before the dot.
fn slips(name: Str) -> List<Text> {
  var all = List<Text>()
  for at in 0..name.find_or_end('.') - 1 {
    swapped = name[at + 1..at + 2] + name[at..at + 1] + name[at + 2..]
    endings: List<Text> = [name[at + 1..], "z{name[at..]}", "z{name[at + 1..]}", swapped]
    all.append(endings.map(ending => name[..at] + ending))
  }

  all
}

test "each slip for a missing name is pointed out, whichever line allows it" {
  wanted = each("on_duty.md", `on_{topic}.md`)
  other = each("", "...", "*.md", `{page}.md`, `{first}{rest}`, "ignore *.md")
  for slip in slips("on_duty.md") {
    expect hints("\{topic}.txt\n{wanted}\n{other}", "duty.txt {slip}") == "{slip} for on_duty.md"
  }
}

test "an entry isn't a slip for what it asks for, or for what its neighbor does" {
  layout = each("", "*.c\n", "\{any}\n") + "\{a}.c\n\{a}.h"
  expect hints(layout, "module_01.c module_02.c " + each("", "module_01.h")) == ""
  expect hints("one of\n main.c forbidden\n all of\n  \{a}.c\n  \{a}.h", "main.c") == ""
}

test "a file that may be an unread service's isn't a slip for a known one's" {
  paths = "x/a/db x/b/! test_api.py test_billing.py test_search.py"
  expect hints(captures_x + `test_{x}*.py at least 1`, paths) == ""
}

test "an entry whose closest name is ruled out gets the closest that isn't" {
  layout = captures_x + "\{x}-*\n\{x}-runbook.md except api*\n\{x}-runbooks.rd except app*"
  expect hints(layout, "x/a/api x/a/app api-runbook.md") == "api-runbook.md for api-runbooks.rd"
}

test "an entry is in place for every line that lists its folder, whichever comes first" {
  placing = "d/\n \{x}-*\n"
  asking = "d/\n ...\n \{x}-runbook.md except api*\n \{x}-runbooks.rd except app*\n"
  layout = captures_x + each(placing + asking, asking + placing)
  expect hints(layout, "x/a/api x/a/app d/api-runbook.md") == "d/api-runbook.md for api-runbooks.rd"
  expect hints(layout, "x/b/! x/a/app d/api-runbook.md") == ""
}

test "an entry that's in place for two values may be a slip for those, and no third" {
  layout = captures_x + "*\{x}*\n\{x}-app.md except apt* "
  paths = "x/a/api x/a/app x/a/apt apt-app.md"
  expect hints(layout + "api*", paths) == "apt-app.md for app-app.md"
  expect hints(layout + "app*", paths) == ""
}

test "a slip that puts a file in place for another value gets no hint" {
  expect hints(captures_x + `{x}-*.yaml at least 1`, "x/a/api x/a/app app-a.yaml app-b.yaml") == ""
}

test "an unread value only rules out hints for its own placeholder" {
  asks = each("api-eu.c", `api-{y}.c`)
  layout = captures_x + "y/\n \{y}\n\{x}-\{y}.c optional\n{asks}"
  expect hints(layout, "x/b/! y/eu app-eu.c") == "app-eu.c for api-eu.c"
}

test "an entry that no unread value could have is still a suspect" {
  expect hints(
    captures_x + `{x}-*.yaml exactly 1`,
    "x/a/api x/a/app x/b/! api-a.yaml api-b.yaml api-v2-a.yaml",
  ) == "api-a.yaml for app-*.yaml, api-b.yaml for app-*.yaml"
}

test "a later line that lists the folder can bring a hint back" {
  layout = captures_x + "d/\n \{x}_*.c exactly 1\n"
  paths = "x/a/api x/a/api-v2 d/api-v2_eu.c"
  expect hints(layout, paths) == ""
  expect hints(layout + "d/\n \{x}-*.c", paths) == "d/api-v2_eu.c for api_*.c"
}

test "an entry in place gets its own value's hint, unless it may also be for an unread one" {
  layout = captures_x + "\{x}-*.md\n\{x}-runbook.md\n"
  paths = "x/a/billing x/b/! billing-runbok.md"
  expect hints(layout, paths) == "billing-runbok.md for billing-runbook.md"
  expect hints(layout + `{x}.md optional`, paths) == ""
}

const either_ending = captures_x + "one of\n \{x}-*.yaml exactly 1\n \{x}-*.yml exactly 1\n"

test "a file that fits another alternative may be a slip for the closest" {
  paths = "x/a/billing x/a/orders x/a/search billing-a.yaml orders-a.yaml search-a.yml"
  expect hints(either_ending, paths) == "search-a.yml for search-*.yaml"
}

test "a file that fits one choice may be a slip for any alternative of another" {
  layout = either_ending + "one of\n Makefile\n billing-b.yaml"
  expect hints(layout, "x/a/billing x/a/orders billing-a.yaml")
    == "billing-a.yaml for billing-b.yaml"
}

test "a choice inside an alternative that isn't explained rules out no hint" {
  inner = " one of\n  \{x}-*.yaml exactly 1\n  \{x}-*.yml exactly 1\n"
  layout = captures_x + "one of\n *.yaml exactly 2\n{inner}"
  expect hints(layout, "x/a/billing x/a/orders billing-a.yaml")
    == "billing-a.yaml for billing-*.yml"
}

test "the longest value only breaks a tie within the first line" {
  both = "x/a/api x/a/api-v2"
  expect hints(captures_x + `{x}-*.yaml exactly 1`, "{both} api-v2-a.yml")
    == "api-v2-a.yml for api-v2-*.yaml"
  expect hints(captures_x + "\{x}-*.yaml\n\{x}.yaml", "{both} api-v2.yml")
    == "api-v2.yml for api-*.yaml"
}

test "between values that are as long in bytes, the first one captured wins" {
  layout = captures_x + `{x}.yaml`
  expect hints(layout, "x/a/api x/b/app apt.yaml") == "apt.yaml for api.yaml"
  expect hints(layout, "x/a/app x/b/api apt.yaml") == "apt.yaml for app.yaml"
  expect hints(layout, "x/a/app x/b/apé apt.yaml") == "apt.yaml for apé.yaml"
}

test "the lines of the alternative that's explained come before the others'" {
  expect hints("one of\n all of\n  test1\n  other\n test2", "test3") == "test3 for test2"
}

// The rest run the real main, and expect all that it prints.

const yaml_or_yml =
  services + "deploy/\n  one of\n    \{service}-*.yaml exactly 1\n    \{service}-*.yml exactly 1\n"

const two_deployments = " deploy/billing-prod.yaml deploy/orders-prod.yaml"

const search_is_missing = `
  deploy/: note: no alternative fits (line 4), and the one on line 5 is closest
  deploy/search-*.yaml: missing: expected exactly 1 file, found 0 (line 5, service=search)
  `

test "other services' tests aren't slips for a missing one" with scenarios {
  layout = services + "tests/\n  test_\{service}*.py at least 1\n"
  files = readmes("api billing db search")
    + " tests/test_api.py tests/test_billing.py tests/test_billing_tax.py tests/test_search.py"
  line = "tests/test_db*.py: missing: expected at least 1 file, found 0 (line 4, service=db)"
  expect_run(layout, files, broken("1 violation", line))
}

test "a real slip is pointed out, and the correct files beside it aren't" with scenarios {
  files = readmes("api app worker1 worker2")
    + " deploy/app-prod.yaml deploy/worker1-prod.yaml deploy/wroker2-prod.yaml"
  lines = `
    deploy/api-*.yaml: missing: expected exactly 1 file, found 0 (line 4, service=api)
    deploy/worker2-*.yaml: missing: expected exactly 1 file, found 0 (line 4, service=worker2)
    deploy/wroker2-prod.yaml: extra: no line allows this file
    deploy/wroker2-prod.yaml: near miss: close to worker2-*.yaml (line 4, service=worker2)
    `
  expect_run(deployments, files, broken("3 violations", lines))
}

test "the files of a service that has too many are still suspects" with scenarios {
  files = readmes("api app") + " deploy/api-dev.yaml deploy/api-prod.yaml"
  found = "found 2: api-dev.yaml, api-prod.yaml (line 4, service=api)"
  rest = `
    deploy/api-dev.yaml: near miss: close to app-*.yaml (line 4, service=app)
    deploy/api-prod.yaml: near miss: close to app-*.yaml (line 4, service=app)
    deploy/app-*.yaml: missing: expected exactly 1 file, found 0 (line 4, service=app)
    `
  lines = "deploy/api-*.yaml: too many: expected exactly 1 file, {found}\n{rest}"
  expect_run(deployments, files, broken("2 violations", lines))
}

test "a file in place may be a slip for its own service's name, or a plain one" with scenarios {
  layout = services + "docs/\n  \{service}*.md\n  \{service}-runbook.md\n  api-guide.md\n"
  files = readmes("api app billing")
    + " docs/api-runbook.md docs/api-runbooks.md docs/api-giude.md docs/billing-runbok.md"
  lines = `
    docs/api-giude.md: near miss: close to api-guide.md (line 6)
    docs/api-guide.md: missing: expected a file (line 6)
    docs/app-runbook.md: missing: expected a file (line 5, service=app)
    docs/billing-runbok.md: near miss: close to billing-runbook.md (line 5, service=billing)
    docs/billing-runbook.md: missing: expected a file (line 5, service=billing)
    `
  expect_run(layout, files, broken("3 violations", lines))
}

test "with several placeholders, one other value rules out a hint" with scenarios {
  layout = services + "envs/\n  \{env}.tfvars\ndeploy/\n  \{service}-\{env}-*.yaml exactly 1\n"
  files = readmes("billing") + " envs/eu.tfvars envs/us.tfvars deploy/billing-eu-main.yaml"
  line = "deploy/billing-us-*.yaml: missing: expected exactly 1 file, found 0"
  expect_run(layout, files, broken("1 violation", "{line} (line 6, service=billing, env=us)"))
}

test "files that fit the closest alternative aren't slips for another" with scenarios {
  files = readmes("billing orders search") + two_deployments
  expect_run(yaml_or_yml, files, broken("1 violation", search_is_missing))
}

test "a stray file may still be a slip for another alternative" with scenarios {
  files = readmes("billing orders search") + two_deployments + " deploy/serach-prod.yml"
  lines = `
    deploy/serach-prod.yml: extra: no line allows this file
    deploy/serach-prod.yml: near miss: close to search-*.yml (line 6, service=search)
    `
  expect_run(yaml_or_yml, files, broken("2 violations", "{search_is_missing}\n{lines}"))
}

test "of a line's equally close names, the one with the longest value wins" with scenarios {
  files = "{two_services} deploy/api-v2-prod.yml deploy/api-v3-prod.yml"
  lines = `
    deploy/api-*.yaml: missing: expected exactly 1 file, found 0 (line 4, service=api)
    deploy/api-v2-*.yaml: missing: expected exactly 1 file, found 0 (line 4, service=api-v2)
    deploy/api-v2-prod.yml: extra: no line allows this file
    deploy/api-v2-prod.yml: near miss: close to api-v2-*.yaml (line 4, service=api-v2)
    deploy/api-v3-prod.yml: extra: no line allows this file
    deploy/api-v3-prod.yml: near miss: close to api-*.yaml (line 4, service=api)
    `
  expect_run(deployments, files, broken("4 violations", lines))
}

test "labels that are an edit or two off are near misses" with scenarios {
  layout = `
    images/
      {id}.jpg
    labels/
      {id}.json
    `
  files = `
    images/0a1b2c3d.jpg images/4e5f6a7b.jpg images/8c9d0e1f.jpg labels/0a1b2c3d.txt
    labels/e45f6a7b.jsn labels/8C9D1E0F.json
    `
  lines = `
    labels/0a1b2c3d.json: missing: expected a file (line 4, id=0a1b2c3d)
    labels/0a1b2c3d.txt: extra: no line allows this file
    labels/4e5f6a7b.json: missing: expected a file (line 4, id=4e5f6a7b)
    labels/8C9D1E0F.json: extra: no line allows this file
    labels/8C9D1E0F.json: near miss: close to 8c9d0e1f.json (line 4, id=8c9d0e1f)
    labels/8c9d0e1f.json: missing: expected a file (line 4, id=8c9d0e1f)
    labels/e45f6a7b.jsn: extra: no line allows this file
    labels/e45f6a7b.jsn: near miss: close to 4e5f6a7b.json (line 4, id=4e5f6a7b)
    `
  expect_run(layout, files, broken("6 violations", lines))
}
