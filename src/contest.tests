import system
import server/scenarios { CommandResult }
import ./helpers { captures_x, deployments, findings_of, services, summary, two_services }
import ./main { broken, expect_run }
import ./report

fn with_both(lines: Str, paths: Str) -> Text {
  summary(captures_x + lines, "x/a/api x/b/api-v2 {paths}")
}

test "an entry is only the wrong type for its own value" {
  found = findings_of(captures_x + `{x}-*`, "x/a/api x/b/api-v2 api-v2-prod/")
  expect found.map(report.line)
    == ["api-v2-prod/: wrong type: expected a file, found a folder (line 4, x=api-v2)"]
}

test "an entry is no near miss for a value that lost it" {
  lines = `{x}-*.yaml exactly 1` + each("", "\n...", "\n\{any}")
  expect with_both(lines, "api-v2-prod.yaml") == "missing api-*.yaml"
}

test "different lines don't compete" {
  expect with_both("\{x}-*.yaml\n\{x}-v2-* at least 1", "api-v2-a.yaml api-v2-v2-a") == ""
}

test "only the values that go with this match compete" {
  layout = "teams/\n \{team}/\n  \{service}\n\{team}/\n \{service}-* exactly 1"
  expect summary(layout, "teams/a/api teams/b/api-v2 a/api-v2-prod b/api-v2-prod") == ""
}

test "an exact name counts for all the values that spell it" {
  layout = "pairs/\n \{a}/\n  \{b}\n\{a}\{a}\{b}"
  expect summary(layout, "pairs/z/zzz pairs/zz/z zzzzz") == ""
}

test "a length is in bytes on disk" {
  expect summary(captures_x + `*{x}* exactly 1`, "x/a/abc x/a/éé abc-éé") == "missing *abc*"

  odd = system.decode_file_name([0xff])
  expect summary(captures_x + `*{x}* exactly 1`, "x/a/ab x/a/{odd} ab-{odd}") == "missing *{odd}*"
}

test "a placeholder that's written twice adds its length once" {
  layout = "pairs/\n \{a}/\n  \{b}\n\{a}\{a}\{b}* exactly 1"
  expect summary(layout, "pairs/z/zzz pairs/zz/z zzzzz") == "missing zzzzz*"
}

// Here api is known, and other values may be in a folder that can't be read.
fn with_gap(lines: Str, paths: Str) -> Text { summary(captures_x + lines, "x/a/api x/b/! {paths}") }

const unchecked = `unreadable x/b/, unknown_values {x}-*`

test "a value isn't missing if entries in doubt could make up its count" {
  expect with_gap(`{x}-* exactly 1`, "api-v2-prod") == unchecked
  expect with_gap(`{x}-* exactly 2`, "api-v2-prod") == "missing api-*, {unchecked}"
  expect with_gap(`{x}-* exactly 1`, "api-v2-prod/") == "missing api-*, {unchecked}"
}

test "an entry in doubt isn't among those that were found" {
  (count, ending) = each(("exactly 1", "found 2: api-a, api-b"), ("exactly 4", "found 2"))
  found = findings_of("{captures_x}\{x}-* {count}", "x/a/api x/b/! api-a api-b api-v2-a")
  expect report.line(found[0]).ends_with("{ending} (line 4, x=api)")
}

test "an entry in doubt is still forbidden" {
  expect with_gap(`{x}-* forbidden`, "api-v2-prod") == "forbidden api-v2-prod, {unchecked}"
}

test "an entry in doubt isn't looked inside" {
  expect with_gap("\{x}-*/\n README", "api-prod/ api-v2-prod/")
    == "missing api-prod/README, {unchecked}/"
}

test "what an entry in doubt would capture is unread, even for a team that was read" {
  layout = `
    teams/
      {team}/
        {service}
    {team}-{service}-{env}
    {team}/ optional
      {env}
    `
  paths = "teams/a/web teams/a-web/! a-web-dev a-web-ui-prod " + each("a/", "a/ui-prod")
  expect summary(layout, paths)
    == `unknown_values a-web-{service}-{env}, missing a/dev, unknown_values a/{env}, `
      + "unreadable teams/a-web/"
}

test "an unread value may come with any others, even if all those of the known values were read" {
  layout = `
    teams/
      {team}/
        {service}
    {team}-{service}-{env}/
      {job}
    {team}/ optional
      {env}-{job}-* exactly 1
    `
  paths = "teams/a/web teams/a-web/eu a-web-eu/x a-web-eu-x/y a/eu-x-1 a/eu-x-y-1"
  expect summary(layout, paths) == "too_many a/eu-x-*"
  expect summary(layout, "{paths} teams/a-web/!")
    == `unknown_values a-web-{service}-{env}/, unknown_values a/{env}-{job}-*, `
      + "unreadable teams/a-web/"
}

// The rest run the real main, and expect all that it prints.

test "a service doesn't pass on another service's file" with scenarios {
  line = "deploy/api-*.yaml: missing: expected exactly 1 file, found 0 (line 4, service=api)"
  expect_run(deployments, "{two_services} deploy/api-v2-prod.yaml", broken("1 violation", line))
}

test "another service's file isn't one too many" with scenarios {
  files = "deploy/api-prod.yaml deploy/api-v2-prod.yaml deploy/api-v2-beta-prod.yaml"
  expect_run(deployments, "{two_services} services/api-v2-beta/README.md {files}", CommandResult {})
}

test "a folder is only looked inside and captured from for its own service" with scenarios {
  layout = services + "deploy/\n  \{service}-\{env}/\n    \{service}.yaml\nenvs/\n  \{env}.tfvars\n"
  files = "deploy/api-prod/api.yaml deploy/api-v2-prod/api-v2.yaml envs/prod.tfvars"
  expect_run(layout, "{two_services} {files}", CommandResult {})
}

test "a file belongs to each of the longest values" with scenarios {
  layout = services + "docs/\n  *\{service}*.md exactly 1\n"
  three = "services/api/README.md services/web/README.md services/billing/README.md"
  expect_run(layout, "{three} docs/api-web.md docs/web-billing.md", CommandResult {})
}

test "the lengths of several values are added up" with scenarios {
  layout = "teams/\n  \{team}/\n    \{service}/\ndeploy/\n  \{team}-\{service}-*.yaml exactly 1\n"
  files = "teams/core/web/README.md teams/core-web/ui/README.md deploy/core-web-ui-prod.yaml"
  line = "deploy/core-web-*.yaml: missing: expected exactly 1 file, found 0"
  expect_run(layout, files, broken("1 violation", "{line} (line 5, team=core, service=web)"))
}

test "a fixed value has no rivals, and a file is only forbidden for its own" with scenarios {
  layout = services + "    \{service}-*.yaml exactly 1\nkeys/\n  \{service}-*.pem forbidden\n"
  files = "services/api/api-v2-prod.yaml services/api-v2/api-v2-prod.yaml keys/api-v2-prod.pem"
  line = "keys/api-v2-prod.pem: extra: api-v2-*.pem is forbidden (line 5, service=api-v2)"
  expect_run(layout, files, broken("1 violation", line))
}
