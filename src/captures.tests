import server/scenarios
import ./helpers { summary }
import ./main { broken, expect_run }

const services = `
  services/
    {service}/
  tests/
    {service}/
  `

test "a name that's captured in one place is required in another" {
  expect summary(services, "services/a/ services/b/ tests/a/ tests/b/") == ""
  expect summary(services, "services/a/ services/b/ tests/a/ tests/c/")
    == "missing tests/b/, extra tests/c/"
  expect summary(services, "services/ tests/") == ""
}

test "a borrowed name can be optional, counted or forbidden" {
  expect summary("\{a}.c\n\{a}.h optional", "x.c y.c x.h z.h") == "extra z.h, near_miss z.h"
  expect summary("\{a}/\n\{a}.* exactly 1", "x/ y/ x.a x.b") == "too_many x.*, missing y.*"
  expect summary("\{a}.ts\n\{a}.js forbidden\n...", "x.ts x.js y.js") == "forbidden x.js"
}

const teams = `
  teams/
    {team}/
      {service}/

  `

const two_teams = "teams/a/x/ teams/b/y/"

test "values that were captured together stay together, in any order" {
  expect summary(teams + "\{team}/\n  \{service}", two_teams + " a/x b/x")
    == "extra b/x, missing b/y"
  expect summary(teams + "\{service}/\n  \{team}", two_teams + " x/a y/a")
    == "extra y/a, missing y/b"
  expect summary(teams + "\{service}-\{team}", two_teams) == "missing x-a, missing y-b"
}

test "a value that's captured twice makes one obligation" {
  expect summary(teams + "\{service}.md", "teams/a/x/ teams/b/x/") == "missing x.md"
}

test "values that were captured apart come in every combination" {
  expect summary("\{page}.md\n\{language}/\n  \{page}.po", "a.md b.md de/a.po fr/b.po")
    == "missing de/b.po, missing fr/a.po"
}

test "what's captured inside one folder makes no obligation in its neighbor" {
  layout = each("*/", `{project}/`) + "\n  src/\n    \{unit}.c\n  \{unit}.md"
  expect summary(layout, "a/src/x.c a/x.md b/src/y.c b/x.md")
    == "extra b/x.md, near_miss b/x.md, missing b/y.md"
}

test "nothing is extra for want of the names in an unreadable folder" {
  expect summary(services, "services/! tests/a/")
    == `unreadable services/, unknown_values tests/{service}/`
}

test "the names that could be read are still checked" {
  expect summary(teams + "\{team}/\n  \{service}", "teams/a/! teams/b/y/ a/x b/x")
    == `unknown_values a/{service}, extra b/x, missing b/y, unreadable teams/a/`
}

test "doubt passes on to what would have been captured next" {
  layout = services + "\n    \{case}.py\n\{case}.out"
  expect summary(layout, "services/! tests/a/x.py x.out")
    == `unreadable services/, unknown_values tests/{service}/, unknown_values {case}.out`
}

test "an ignored entry that might have been asked for isn't held against an alternative" {
  layout = "ignore *.md\nsrc/\n  \{a}\none of\n  \{a}.md\n  all of\n    x.md\n    y"
  expect summary(layout, "src/! x.md") == `unreadable src/, unknown_values {a}.md`
}

test "a link's name makes an obligation too" {
  expect summary("\{a} {each("link", "any")}\n\{a}.md", "x@") == "missing x.md"
}

test "a value has to go with each of the others in its match" {
  layout = `
    teams/
      {team}/
        {service}/
        {member}.key
    {service}-{member}/ optional
      {team}
    `
  paths = "teams/a/x/ teams/a/m.key teams/b/x/ teams/c/m.key x-m/"
  expect summary(layout, paths) == "missing x-m/a"
}

test "a ban finds the few values that a folder has" {
  layout = "src/\n */\n  \{a}\n...\n**/\n \{a}.é\{a} forbidden\n \{a}-* forbidden"
  paths = "src/1/zé src/2/b src/2/unused src/3/zé-x docs/zé.ézé docs/zé.éb docs/b-1 docs/zé-x-1"
  expect summary(layout, paths)
    == "forbidden docs/b-1, forbidden docs/zé-x-1, forbidden docs/zé.ézé, forbidden src/3/zé-x"
}

test "a value that's in no name still leads to its unread ones" {
  expect summary(teams + "d/\n  \{team}-\{service} forbidden", "teams/a/! teams/b/y/ d/")
    == `unknown_values d/a-{service}, unreadable teams/a/`
}

// The rest run the real main, and expect all that it prints.

test "each language needs every page that isn't excepted" with scenarios {
  layout = `
    pages/
      {page}.md
    locales/
      {language}/
        {page}.po except draft.po
    `
  files = `
    pages/index.md pages/about.md pages/draft.md locales/de/index.po locales/fr/about.po
    locales/fr/index.po
    `
  lines = `
    locales/de/about.po: missing: expected a file (line 5, language=de, page=about)
    `
  expect_run(layout, files, broken("1 violation", lines))
}

test "a name with a new placeholder is only required if it has a count" with scenarios {
  layout = `
    services/
      {service}/
    deploy/
      {service}-{env}.yaml
    charts/
      {service}-{stage}.yaml at least 1
    `
  files = `
    services/api/README.md services/billing/README.md deploy/api-prod.yaml charts/api-prod.yaml
    `
  lines = `
    charts/billing-{stage}.yaml: missing: expected at least 1 file, found 0 (line 6, service=billing)
    `
  expect_run(layout, files, broken("1 violation", lines))
}
