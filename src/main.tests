// These tests run the real main on a simulated machine.
import server/scenarios { CommandResult, main_host, run_command, start_command, write_file }

fn with_tool(scene: fn()) {
  files: [(Str, [u8])] = [
    ("layout", "*/\n  README.md\n"),
    ("tree/a/README.md", ""),
    ("tree/b/README.md", ""),
  ]

  scenarios.run(main, autostart: false, files: files, scene)
}

test "a tree that fits passes silently" with scenarios {
  with_tool(() => { expect run_command("layout tree") == CommandResult {} })
}

test "violations are listed, and the working folder is the default" with scenarios {
  with_tool(() => {
    write_file("layout", "layout\nLICENSE\ndata/\n")  // The machine starts with data/.
    expect run_command("layout") == CommandResult {
      exit_code: 1,
      stdout: "LICENSE: missing: expected a file (line 2)\n"
        + "tree/: extra: no line allows this folder\n",
      stderr: "layout-check: 2 violations\n",
    }
  })
}

test "an unreadable folder neither passes nor fails" with scenarios {
  with_tool(() => {
    main_host().edit_disk(disk => disk.denied = ["tree/a"])
    expect run_command("layout tree") == CommandResult {
      exit_code: 3,
      stdout: "a/: unchecked: can't read this folder: access is denied\n",
      stderr: "layout-check: 0 violations, 1 unchecked\n",
    }

    expect run_command("layout tree/a").exit_code == 3

    write_file("tree/b/stray", "")
    expect run_command("layout tree").exit_code == 1
  })
}

test "whichever call to the disk fails, a good tree isn't called broken" with scenarios {
  failing_call = each(0..30)
  with_tool(() => {
    main_host().edit_disk(disk => disk.failing_calls = [failing_call])
    result = run_command("layout tree")
    match result.exit_code {
      0 => expect result == CommandResult {}
      2 => expect result.stdout == ""  // The layout or the top couldn't be opened.
      else => {
        expect result.exit_code == 3 and result.stdout.lines().size == 1
        expect result.stdout.contains(": unchecked: can't read this folder")
      }
    }
  })
}

fn refusal(message: Str) -> CommandResult {
  CommandResult { exit_code: 2, stderr: "layout-check: {message}\n" }
}

test "a check that can't be run exits with 2" with scenarios {
  with_tool(() => {
    expect run_command("").exit_code == 2
    expect run_command("nothing tree") == refusal("nothing: no such file or folder")
    expect run_command("layout nothing") == refusal("nothing: no such file or folder")
    expect run_command("layout layout") == refusal("layout: it isn't a folder")

    write_file("layout", "a\n'b")
    expect run_command("layout tree") == refusal("line 2 of the layout: a quote isn't closed")
  })
}

test "a reader that goes away ends the tool with 141" with scenarios {
  with_tool(() => {
    process = start_command("layout")
    process.close_output()
    expect process.wait_for_exit(1m) == 141
  })
}

// `files` has spaces between its paths.
fn with_tree(layout: Str, files: Str, scene: fn()) {
  scenarios.run(main, autostart: false, () => {
    write_file("layout", layout)
    for path in files.words() { write_file("tree/{path}", "") }
    scene()
  })
}

fn expect_run(layout: Str, files: Str, expected: CommandResult) {
  with_tree(layout, files, () => { expect run_command("layout tree") == expected })
}

fn broken(totals: Str, lines: Str) -> CommandResult {
  CommandResult { exit_code: 1, stdout: "{lines}\n", stderr: "layout-check: {totals}\n" }
}

test "a stray file that two lines find is one violation" with scenarios {
  lines = `
    api/README.md: missing: expected a file (line 2)
    api/README.md: missing: expected a file (line 4)
    api/junk: extra: no line allows this file
    `
  expect_run("*/\n  README.md\napi/\n  README.md\n", "api/junk", broken("3 violations", lines))
}

test "a stray file that two lines find counts once against an alternative" with scenarios {
  layout = `
    one of
      all of
        */
          README.md
        api/
          README.md
      all of
        api/
        Makefile
    `
  lines = `
    ./: note: no alternative fits (line 1), and the one on line 2 is closest
    api/junk: extra: no line allows this file
    `
  expect_run(layout, "api/README.md api/junk", broken("1 violation", lines))
}

test "an unreadable folder that two lines find is unchecked once" with scenarios {
  with_tool(() => {
    write_file("layout", "*/\n  README.md\na/\n  README.md\n")
    main_host().edit_disk(disk => disk.denied = ["tree/a"])
    expect run_command("layout tree") == CommandResult {
      exit_code: 3,
      stdout: "a/: unchecked: can't read this folder: access is denied\n",
      stderr: "layout-check: 0 violations, 1 unchecked\n",
    }
  })
}

const services = "services/\n  \{service}/\n"
const deployments = services + "deploy/\n  \{service}-*.yaml exactly 1\n"
const two_services = "services/api/README.md services/api-v2/README.md"

test "a service doesn't pass on another service's file" with scenarios {
  line = "deploy/api-*.yaml: missing: expected exactly 1 file, found 0 (line 4, service=api)"
  expect_run(deployments, "{two_services} deploy/api-v2-prod.yaml", broken("1 violation", line))
}

test "another service's file isn't one too many" with scenarios {
  files = "deploy/api-prod.yaml deploy/api-v2-prod.yaml deploy/api-v2-beta-prod.yaml"
  expect_run(deployments, "{two_services} services/api-v2-beta/README.md {files}", CommandResult {})
}

test "a folder is only looked inside and captured from for its own service" with scenarios {
  layout = services + "deploy/\n  \{service}-\{env}/\n    \{service}.yaml\nenvs/\n  \{env}.tfvars\n"
  files = "deploy/api-prod/api.yaml deploy/api-v2-prod/api-v2.yaml envs/prod.tfvars"
  expect_run(layout, "{two_services} {files}", CommandResult {})
}

test "a file belongs to each of the longest values" with scenarios {
  layout = services + "docs/\n  *\{service}*.md exactly 1\n"
  three = "services/api/README.md services/web/README.md services/billing/README.md"
  expect_run(layout, "{three} docs/api-web.md docs/web-billing.md", CommandResult {})
}

test "the lengths of several values are added up" with scenarios {
  layout = "teams/\n  \{team}/\n    \{service}/\ndeploy/\n  \{team}-\{service}-*.yaml exactly 1\n"
  files = "teams/core/web/README.md teams/core-web/ui/README.md deploy/core-web-ui-prod.yaml"
  line = "deploy/core-web-*.yaml: missing: expected exactly 1 file, found 0"
  expect_run(layout, files, broken("1 violation", "{line} (line 5, team=core, service=web)"))
}

test "a fixed value has no rivals, and a file is only forbidden for its own" with scenarios {
  layout = services + "    \{service}-*.yaml exactly 1\nkeys/\n  \{service}-*.pem forbidden\n"
  files = "services/api/api-v2-prod.yaml services/api-v2/api-v2-prod.yaml keys/api-v2-prod.pem"
  line = "keys/api-v2-prod.pem: extra: api-v2-*.pem is forbidden (line 5, service=api-v2)"
  expect_run(layout, files, broken("1 violation", line))
}

// `names` has spaces between them, as the result does.
fn readmes(names: Str) -> Text {
  names.words().map(name => "services/{name}/README.md").join(" ")
}

test "other services' tests aren't slips for a missing one" with scenarios {
  layout = services + "tests/\n  test_\{service}*.py at least 1\n"
  files = readmes("api billing db search")
    + " tests/test_api.py tests/test_billing.py tests/test_billing_tax.py tests/test_search.py"
  line = "tests/test_db*.py: missing: expected at least 1 file, found 0 (line 4, service=db)"
  expect_run(layout, files, broken("1 violation", line))
}

test "a real slip is pointed out, and the correct files beside it aren't" with scenarios {
  files = readmes("api app worker1 worker2")
    + " deploy/app-prod.yaml deploy/worker1-prod.yaml deploy/wroker2-prod.yaml"
  lines = `
    deploy/api-*.yaml: missing: expected exactly 1 file, found 0 (line 4, service=api)
    deploy/worker2-*.yaml: missing: expected exactly 1 file, found 0 (line 4, service=worker2)
    deploy/wroker2-prod.yaml: extra: no line allows this file
    deploy/wroker2-prod.yaml: near miss: close to worker2-*.yaml (line 4, service=worker2)
    `
  expect_run(deployments, files, broken("3 violations", lines))
}

test "the files of a service that has too many are still suspects" with scenarios {
  files = readmes("api app") + " deploy/api-dev.yaml deploy/api-prod.yaml"
  found = "found 2: api-dev.yaml, api-prod.yaml (line 4, service=api)"
  rest = `
    deploy/api-dev.yaml: near miss: close to app-*.yaml (line 4, service=app)
    deploy/api-prod.yaml: near miss: close to app-*.yaml (line 4, service=app)
    deploy/app-*.yaml: missing: expected exactly 1 file, found 0 (line 4, service=app)
    `
  lines = "deploy/api-*.yaml: too many: expected exactly 1 file, {found}\n{rest}"
  expect_run(deployments, files, broken("2 violations", lines))
}

test "a file in place may be a slip for its own service's name, or a plain one" with scenarios {
  layout = services + "docs/\n  \{service}*.md\n  \{service}-runbook.md\n  api-guide.md\n"
  files = readmes("api app billing")
    + " docs/api-runbook.md docs/api-runbooks.md docs/api-giude.md docs/billing-runbok.md"
  lines = `
    docs/api-giude.md: near miss: close to api-guide.md (line 6)
    docs/api-guide.md: missing: expected a file (line 6)
    docs/app-runbook.md: missing: expected a file (line 5, service=app)
    docs/billing-runbok.md: near miss: close to billing-runbook.md (line 5, service=billing)
    docs/billing-runbook.md: missing: expected a file (line 5, service=billing)
    `
  expect_run(layout, files, broken("3 violations", lines))
}

test "with several placeholders, one other value rules out a hint" with scenarios {
  layout = services + "envs/\n  \{env}.tfvars\ndeploy/\n  \{service}-\{env}-*.yaml exactly 1\n"
  files = readmes("billing") + " envs/eu.tfvars envs/us.tfvars deploy/billing-eu-main.yaml"
  line = "deploy/billing-us-*.yaml: missing: expected exactly 1 file, found 0"
  expect_run(layout, files, broken("1 violation", "{line} (line 6, service=billing, env=us)"))
}

const either_ending =
  services + "deploy/\n  one of\n    \{service}-*.yaml exactly 1\n    \{service}-*.yml exactly 1\n"

const two_deployments = " deploy/billing-prod.yaml deploy/orders-prod.yaml"
const search_is_missing = `
  deploy/: note: no alternative fits (line 4), and the one on line 5 is closest
  deploy/search-*.yaml: missing: expected exactly 1 file, found 0 (line 5, service=search)
  `

test "files that fit the closest alternative aren't slips for another" with scenarios {
  files = readmes("billing orders search") + two_deployments
  expect_run(either_ending, files, broken("1 violation", search_is_missing))
}

test "a stray file may still be a slip for another alternative" with scenarios {
  files = readmes("billing orders search") + two_deployments + " deploy/serach-prod.yml"
  lines = `
    deploy/serach-prod.yml: extra: no line allows this file
    deploy/serach-prod.yml: near miss: close to search-*.yml (line 6, service=search)
    `
  expect_run(either_ending, files, broken("2 violations", "{search_is_missing}\n{lines}"))
}

test "of a line's equally close names, the one with the longest value wins" with scenarios {
  files = "{two_services} deploy/api-v2-prod.yml deploy/api-v3-prod.yml"
  lines = `
    deploy/api-*.yaml: missing: expected exactly 1 file, found 0 (line 4, service=api)
    deploy/api-v2-*.yaml: missing: expected exactly 1 file, found 0 (line 4, service=api-v2)
    deploy/api-v2-prod.yml: extra: no line allows this file
    deploy/api-v2-prod.yml: near miss: close to api-v2-*.yaml (line 4, service=api-v2)
    deploy/api-v3-prod.yml: extra: no line allows this file
    deploy/api-v3-prod.yml: near miss: close to api-*.yaml (line 4, service=api)
    `
  expect_run(deployments, files, broken("4 violations", lines))
}

test "each folder under ** is a match of its own" with scenarios {
  layout = `
    README.md
    **/
      {unit}.c
      {unit}.h
      one of
        Makefile
        BUILD
    `
  files = "README.md Makefile main.c main.h lib/BUILD lib/README.md lib/queue.c lib/sys/queue.h"
  lines = `
    lib/README.md: extra: no line allows this file
    lib/queue.h: missing: expected a file (line 4, unit=queue)
    lib/sys/: note: no alternative fits (line 5), and the one on line 6 is closest
    lib/sys/Makefile: missing: expected a file (line 6)
    lib/sys/queue.h: extra: no line allows this file
    `
  expect_run(layout, files, broken("4 violations", lines))
}

test "** under another is refused" with scenarios {
  layout = `
    **/
      docs/ optional
        **/
          *.md
    `
  files = "src/app.py"
  message = `line 3 of the layout: a line with ** can't be under another`
  expect_run(layout, files, refusal(message))
}

test "a ban searches free and extra folders, and reports an entry once" with scenarios {
  layout = `
    ignore .git/
    README.md
    docs/
    **/ except fixtures/
      *.pem any forbidden
    `
  files = `
    README.md top.pem .git/a.pem docs/a/b/key.pem docs/a/b/page.md docs/a/fixtures/x/fake.pem
    stray/old.pem stray/notes.txt
    `
  lines = `
    docs/a/b/key.pem: extra: *.pem is forbidden (line 5)
    stray/: extra: no line allows this folder
    stray/old.pem: extra: *.pem is forbidden (line 5)
    top.pem: extra: *.pem is forbidden (line 5)
    `
  expect_run(layout, files, broken("4 violations", lines))
}

test "a ban doesn't search what it ignores, or allow it" with scenarios {
  layout = `
    docs/
    **/
      ignore fixtures/
      *.pem any forbidden
    `
  files = "docs/a/page.md docs/a/key.pem docs/fixtures/fake.pem fixtures/fake.pem stray/old.pem"
  lines = `
    docs/a/key.pem: extra: *.pem is forbidden (line 4)
    fixtures/: extra: no line allows this folder
    stray/: extra: no line allows this folder
    stray/old.pem: extra: *.pem is forbidden (line 4)
    `
  expect_run(layout, files, broken("4 violations", lines))
}

test "a mirror and a ban pass a tree that fits" with scenarios {
  layout = `
    ignore .git/
    src/
      {dir**}/ except vendor/
        __init__.py
        {unit}.py except __init__.py
      vendor/ optional
    tests/
      {dir**}/
        test_{unit}.py
    docs/
    **/
      *.pem any forbidden
    `
  files = `
    .git/k.pem docs/a/b.md src/__init__.py src/app.py src/net/__init__.py src/net/http/__init__.py
    src/net/http/client.py src/bare/__init__.py src/vendor/x/six.txt tests/test_app.py
    tests/net/http/test_client.py
    `
  expect_run(layout, files, CommandResult {})
}

test "a mirror keeps each name at its own path" with scenarios {
  layout = `
    src/
      {dir**}/
        {unit}.py
    tests/
      {dir**}/
        test_{unit}.py
    `
  files = `
    src/app.py src/db/pool.py src/net/http/client.py src/net/http/server.py tests/test_pool.py
    tests/db/test_app.py tests/legacy/deep/test_gone.py
    `
  lines = `
    tests/db/test_app.py: extra: no line allows this file
    tests/db/test_pool.py: missing: expected a file (line 6, dir=db, unit=pool)
    tests/legacy/: extra: no line allows this folder
    tests/net/http/test_client.py: missing: expected a file (line 6, dir=net/http, unit=client)
    tests/net/http/test_server.py: missing: expected a file (line 6, dir=net/http, unit=server)
    tests/test_app.py: missing: expected a file (line 6, dir=., unit=app)
    tests/test_pool.py: extra: no line allows this file
    `
  expect_run(layout, files, broken("7 violations", lines))
}

test "a mirror's folder can be misspelled, or of the wrong kind" with scenarios {
  layout = `
    src/
      {dir**}/
        {unit}.py
    tests/
      {dir**}/
        test_{unit}.py
    `
  files = `
    src/core/utils/text.py src/net/dns.py src/net/http/client.py tests/core/utlis/test_text.py
    tests/net
    `
  lines = `
    tests/core/utils/test_text.py: missing: expected a file (line 6, dir=core/utils, unit=text)
    tests/core/utlis/: extra: no line allows this folder
    tests/core/utlis/: near miss: close to utils/ (line 5, dir=core/utils)
    tests/net: wrong type: expected a folder, found a file (line 5, dir=net)
    `
  expect_run(layout, files, broken("3 violations", lines))
}

test "each match has its own mirror, and a later line gets all the names" with scenarios {
  layout = `
    apps/
      {app}/
        src/
          {dir**}/
            {unit}.py
        tests/
          {dir**}/
            test_{unit}.py
    docs/
      {unit}.md
    `
  files = `
    apps/shop/src/db/cart.py apps/shop/tests/db/test_cart.py apps/blog/src/db/post.py
    apps/blog/src/web/feed/atom.py apps/blog/tests/db/test_post.py docs/cart.md docs/post.md
    `
  lines = `
    apps/blog/tests/web/feed/test_atom.py: missing: expected a file (line 8, app=blog, dir=web/feed, unit=atom)
    docs/atom.md: missing: expected a file (line 10, unit=atom)
    `
  expect_run(layout, files, broken("2 violations", lines))
}

test "a placeholder with and without stars is refused" with scenarios {
  layout = `
    src/
      {dir**}/
        *.py
    docs/
      {dir}.md
    `
  files = "src/app.py"
  message =
    `line 5 of the layout: {dir} is written with ** on line 2, and can't be written both ways`
  expect_run(layout, files, refusal(message))
}

fn run_knowing(saved: [u8]) -> CommandResult {
  write_file("known.txt", saved)
  run_command("--known known.txt layout tree")
}

fn expect_knowing(saved: [u8], layout: Str, files: Str, expected: CommandResult) {
  with_tree(layout, files, () => { expect run_knowing(saved) == expected })
}

const tested_services =
  services + "    README.md\ntests/\n  \{service}/\n    test_*.py at least 1\n"

const old_tree = "services/api/README.md services/billing/REDME.md tests/api/test_a.py"
const old_report = `
  services/billing/README.md: missing: expected a file (line 3, service=billing)
  services/billing/REDME.md: extra: no line allows this file
  services/billing/REDME.md: near miss: close to README.md (line 3, service=billing)
  tests/billing/: missing: expected a folder (line 5, service=billing)
  `

test "a tree passes silently if all of its report is known" with scenarios {
  expect_knowing("{old_report}\n", tested_services, old_tree, CommandResult {})
}

test "only what's new is printed and counted, whatever else is in the file" with scenarios {
  mended = "services/mail/README.md: missing: expected a file (line 3, service=mail)"
  saved = "# Saved in January\n\n{old_report}\n{mended}\n{old_report}\nlayout-check: 4 violations\n"
  files = "{old_tree} services/search/README.md notes.txt"
  lines = `
    notes.txt: extra: no line allows this file
    tests/search/: missing: expected a folder (line 5, service=search)
    `
  expect_knowing(saved, tested_services, files, broken("2 violations", lines))
}

test "a line is only known if all of it is the same" with scenarios {
  saved = `
    *.yaml: too many: expected exactly 1 file, found 2: a.yaml, b.yaml (line 2)
    LICENSE: missing: expected a file (line 2)
    old.txt
    src/x.txt: extra: no line allows this file
    `
  files = "a.yaml b.yaml c.yaml old.txt x.txt"
  lines = `
    *.yaml: too many: expected exactly 1 file, found 3: a.yaml, b.yaml, c.yaml (line 2)
    LICENSE: missing: expected a file (line 1)
    old.txt: extra: no line allows this file
    x.txt: extra: no line allows this file
    `
  expect_knowing("{saved}\n", "LICENSE\n*.yaml exactly 1\n", files, broken("4 violations", lines))
}

const is_extra = ": extra: no line allows this file"

test "known lines are as they're printed, and may end in a carriage return" with scenarios {
  saved = "z.txt{is_extra}\r\na\\\\b{is_extra}\r\ncafé.txt{is_extra}{each("", "\r")}"
  expect_knowing(saved, "main.c\n", `main.c a\b café.txt z.txt`, CommandResult {})
}

test "nothing else is trimmed from a known line" with scenarios {
  line = "a{is_extra}"
  saved =
    each(" {line}", "{line} ", "{line}\r\r\n", "\r{line}", "{line}\r{line}", "\u{feff}{line}", "")
  expect_knowing(saved, "", "a", broken("1 violation", line))
}

test "a known line may begin with a byte-order mark, or follow invalid bytes" with scenarios {
  saved = concat(["\u{feff}a{is_extra}\n", [0xff, 0], "\nb{is_extra}\n"])
  expect_knowing(saved, "", "\u{feff}a b", CommandResult {})
}

test "known lines don't change which alternative is explained" with scenarios {
  layout = "README.md\none of\n  Dockerfile\n  all of\n    chart.yaml\n    values.yaml\n"
  saved = `
    chart.yaml: missing: expected a file (line 5)
    values.yaml: missing: expected a file (line 6)
    `
  lines = `
    ./: note: no alternative fits (line 2), and the one on line 3 is closest
    Dockerfile: missing: expected a file (line 3)
    `
  expect_knowing("{saved}\n", layout, "README.md", broken("1 violation", lines))
}

test "a near miss that's left is printed without totals, and passes" with scenarios {
  saved = "README.md: missing: expected a file (line 1)\n"
  stdout = "REDME.md: near miss: close to README.md (line 1)\n"
  expect_knowing(saved, "README.md\n...\n", "REDME.md", CommandResult { stdout })
}

test "a note that's left is printed without totals, and passes" with scenarios {
  saved = "a: missing: expected a file (line 2)\n"
  stdout = "./: note: no alternative fits (line 1), and the one on line 2 is closest\n"
  expect_knowing(saved, "one of\n  a\n  b\n...\n", "c", CommandResult { stdout })
}

test "a file of known lines that can't be read is named" with scenarios {
  with_tool(() => {
    expect run_command("--known known.txt layout tree")
      == refusal("known.txt: no such file or folder")
    expect run_command("--known tree/a layout tree") == refusal("tree/a: it's a folder")

    write_file("known.txt", "")
    main_host().edit_disk(disk => disk.denied = ["known.txt"])
    expect run_command("--known known.txt layout tree") == refusal("known.txt: access is denied")
  })
}

test "an unreadable folder doesn't pass for being known" with scenarios {
  with_tree("src/\n  \{unit}.c\n\{unit}.md\n", "src/a.c stray", () => {
    main_host().edit_disk(disk => disk.denied = ["tree/src"])
    expect run_knowing(run_command("layout tree").stdout) == CommandResult {
      exit_code: 3,
      stdout: "src/: unchecked: can't read this folder: access is denied\n"
        + "\{unit}.md: unchecked: not every \{unit} could be read (line 3)\n",
      stderr: "layout-check: 0 violations, 2 unchecked\n",
    }
  })
}

test "a misspelled placeholder is refused" with scenarios {
  layout = `
    services/
      {service}/
        README.md
    tests/
      {servce}/
        test_*.py at least 1
    `
  files = "services/api/README.md services/billing/README.md tests/api/test_a.py"
  expect_run(layout, files, slip(5, "servce", "service", 2))
}

test "a placeholder for paths is refused if only its case differs" with scenarios {
  layout = "src/\n  \{Dirs**}/\n    \{unit}.py\ntests/\n  \{dirs**}/\n    test_\{unit}.py\n"
  expect_run(layout, "src/a.py tests/test_a.py", slip(5, "dirs", "Dirs", 2))
}

test "the later of two close placeholders is refused where it's first written" with scenarios {
  layout = "users/\n  \{uesr}.json\nkeys/\n  \{user}.pub\nhomes/\n  \{user}/\n"
  files = "users/ann.json users/bob.json keys/ann.pub homes/ann/profile"
  expect_run(layout, files, slip(4, "user", "uesr", 2))
}

test "placeholders may be numbered, short or two edits apart" with scenarios {
  layout = `
    pairs/
      {part1}-{part2}.txt
    releases/
      v{major}.{minor}.md
    routes/
      {src}-{svc}.conf
    `
  expect_run(layout, "pairs/a-b.txt releases/v1.2.md routes/web-api.conf", CommandResult {})
}

fn slip(line: Int, later: Str, earlier: Str, earlier_line: Int) -> CommandResult {
  refusal(
    "line {line} of the layout: \{{later}} is too close to \{{earlier}} on line {earlier_line}, "
      + "so spell them alike or further apart"
  )
}

test "a pair of values is only allowed if both were captured" with scenarios {
  layout = `
    users/
      {user}/
    projects/
      {project}/
    grants/
      {user}-{project}.json optional
    `
  files = `
    users/alice/key users/robert/key projects/apollo/plan projects/gemini/plan
    grants/alice-apollo.json grants/alice-mercury.json grants/notes.txt grants/robret-gemni.json
    `
  lines = `
    grants/alice-mercury.json: extra: no line allows this file
    grants/notes.txt: extra: no line allows this file
    grants/robret-gemni.json: extra: no line allows this file
    grants/robret-gemni.json: near miss: close to robert-gemini.json (line 6, user=robert, project=gemini)
    `
  expect_run(layout, files, broken("3 violations", lines))
}

test "labels that are an edit or two off are near misses" with scenarios {
  layout = `
    images/
      {id}.jpg
    labels/
      {id}.json
    `
  files = `
    images/0a1b2c3d.jpg images/4e5f6a7b.jpg images/8c9d0e1f.jpg labels/0a1b2c3d.txt
    labels/e45f6a7b.jsn labels/8C9D1E0F.json
    `
  lines = `
    labels/0a1b2c3d.json: missing: expected a file (line 4, id=0a1b2c3d)
    labels/0a1b2c3d.txt: extra: no line allows this file
    labels/4e5f6a7b.json: missing: expected a file (line 4, id=4e5f6a7b)
    labels/8C9D1E0F.json: extra: no line allows this file
    labels/8C9D1E0F.json: near miss: close to 8c9d0e1f.json (line 4, id=8c9d0e1f)
    labels/8c9d0e1f.json: missing: expected a file (line 4, id=8c9d0e1f)
    labels/e45f6a7b.jsn: extra: no line allows this file
    labels/e45f6a7b.jsn: near miss: close to 4e5f6a7b.json (line 4, id=4e5f6a7b)
    `
  expect_run(layout, files, broken("6 violations", lines))
}

test "a name under a later ** has to be for a captured value" with scenarios {
  layout = `
    src/
      **/
        {unit}.py
    tests/
      **/
        test_{unit}.py optional
    `
  files = `
    src/net/client.py src/store/cache.py tests/a/test_cache.py tests/a/test_clinet.py
    tests/b/test_cache.py tests/b/test_parser.py
    `
  lines = `
    tests/a/test_clinet.py: extra: no line allows this file
    tests/a/test_clinet.py: near miss: close to test_client.py (line 6, unit=client)
    tests/b/test_parser.py: extra: no line allows this file
    `
  expect_run(layout, files, broken("2 violations", lines))
}

test "a ban forbids a captured name in any folder" with scenarios {
  layout = `
    src/
      **/
        {unit}.py
    tests/
    **/
      {unit}.pyc forbidden
    `
  files = `
    src/net/client.py tests/old/client.pyc tests/old/other.pyc
    `
  lines = `
    tests/old/client.pyc: extra: client.pyc is forbidden (line 6, unit=client)
    `
  expect_run(layout, files, broken("1 violation", lines))
}
