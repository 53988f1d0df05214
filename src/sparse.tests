// A sparse line skips most of its names, which mustn't change the report.
import random { Rng }
import server/scenarios
import ./helpers { readmes, sparse_and_dense }
import ./main { broken, expect_run }
import ./samples { Batch }

// Returns how many hints the report has.
fn expect_same(layout: Str, paths: Str) -> Int {
  (sparse, dense) = sparse_and_dense(layout, paths)
  expect (layout, paths, sparse) == (layout, paths, dense)
  dense.count(line => line.contains(": near miss: "))
}

test "the model's samples get the same report with sparse lines as without" {
  set_time_limit(120s)
  batch = each(Batch.all)
  for seed in 0..1000 {
    sample = batch.sample(seed)
    for paths in [sample.paths.join(" "), sample.with_closed("b/")] {
      _ = expect_same(sample.top.text(), paths)
    }
  }
}

const values: List<Text> = ["a", "ab", "ba", "AB", "a-b", "abc", "abc-ab", "é", "ΑΣ", "ας", "ασ"]

// The values of {x} and {y} are captured together, and those of {z} apart.
const sources = "s/\n \{x}/\n  \{y}\nz/\n \{z}\n"

const patterns: List<Text> = [
  `{x}`,
  `{y}.conf`,
  `{x}-{y}.c`,
  `{y}-{x}.config`,
  `{x}{z}.conf`,
  `{z}-{y}-{x}`,
  `{x}-{x}.conf`,
  `*{y}*.conf`,
  `{z}?{x}-{new}.c`,
  "ab-a.c",
]

fn pick(edit rng: Rng, choices: [Text]) -> Text { choices[rng.below(choices.size)] }

// Some name that fits the pattern, often after a slip or two.
fn name_like(edit rng: Rng, pattern: Str) -> Text {
  var filled = pattern.replace("*", "").replace("?", "-")
  for each in [`{x}`, `{y}`, `{z}`, `{new}`] {
    filled = filled.replace(each, pick(edit rng, values))
  }

  var chars = filled.chars.map(c => "{c}")
  for _ in 0..rng.below(3) {
    at = rng.below(chars.size)
    match rng.below(3) {
      0 => chars[at] = pick(edit rng, ["a", "b", "-", "ς"])
      1 => chars.insert(at, pick(edit rng, ["a", "b", "-", "ς"]))
      else => if at > 0 { chars.swap(at - 1, at) }
    }
  }

  chars.join("")
}

test "so do names that are a slip or two from those of a line with several placeholders" {
  set_time_limit(120s)
  var rng = random.new(each(u64(1), 2)), hints = 0
  for _ in 0..1000 {
    var paths: List<Text> = ["s/", "z/", "d/"]
    for _ in 0..6 {
      paths.push("s/{pick(edit rng, values)}/{pick(edit rng, values)}")
      paths.push("z/{pick(edit rng, values)}")
    }

    if rng.below(8) == 0 { paths.push("s/ab/!") }

    // The lines are beside each other, in a choice, under `**/`, or in two listings of one folder.
    (start, between) = [
      ("d/\n  ", "\n  "),
      ("d/\n one of\n  ", "\n  "),
      ("d/\n **/\n  ", "\n  "),
      ("d/\n  ", "\nd/\n  "),
    ][rng.below(4)]

    var lines = List<Text>()
    for index in 0..2 {
      pattern = pick(edit rng, patterns)
      count = pick(edit rng, ["optional", "optional", "at least 0", "at least 1"])
      exception = pick(edit rng, ["", "", "except ab*"])
      lines.push("{pattern.replace("new", "new{index}")} {count} {exception}")
      for _ in 0..4 {
        folder = pick(edit rng, ["d/", "d/", "d/e/"])
        paths.push(folder + name_like(edit rng, pattern) + pick(edit rng, ["", "", "", "/"]))
      }
    }

    hints += expect_same(sources + start + lines.join(between), paths.join(" "))
  }

  expect hints > 1000
}

test "each match has its own values for near misses" {
  layout = "*/\n src/\n  \{unit}.c\n doc/\n  \{unit}.md optional"
  (sparse, _) = sparse_and_dense(layout, "a/src/one.c a/doc/twp.md b/src/two.c b/doc/twp.md")
  expect sparse.filter(line => line.contains("near miss"))
    == ["b/doc/twp.md: near miss: close to two.md (line 5, unit=two)"]
}

// The rest run the real main, and expect all that it prints.

test "a pair of values is only allowed if both were captured" with scenarios {
  layout = `
    users/
      {user}/
    projects/
      {project}/
    grants/
      {user}-{project}.json optional
    `
  files = `
    users/alice/key users/robert/key projects/apollo/plan projects/gemini/plan
    grants/alice-apollo.json grants/alice-mercury.json grants/notes.txt grants/robret-gemni.json
    `
  lines = `
    grants/alice-mercury.json: extra: no line allows this file
    grants/notes.txt: extra: no line allows this file
    grants/robret-gemni.json: extra: no line allows this file
    grants/robret-gemni.json: near miss: close to robert-gemini.json (line 6, user=robert, project=gemini)
    `
  expect_run(layout, files, broken("3 violations", lines))
}

test "a name under a later ** has to be for a captured value" with scenarios {
  layout = `
    src/
      **/
        {unit}.py
    tests/
      **/
        test_{unit}.py optional
    `
  files = `
    src/net/client.py src/store/cache.py tests/a/test_cache.py tests/a/test_clinet.py
    tests/b/test_cache.py tests/b/test_parser.py
    `
  lines = `
    tests/a/test_clinet.py: extra: no line allows this file
    tests/a/test_clinet.py: near miss: close to test_client.py (line 6, unit=client)
    tests/b/test_parser.py: extra: no line allows this file
    `
  expect_run(layout, files, broken("2 violations", lines))
}

test "a ban forbids a captured name in any folder" with scenarios {
  layout = `
    src/
      **/
        {unit}.py
    tests/
    **/
      {unit}.pyc forbidden
    `
  files = `
    src/net/client.py tests/old/client.pyc tests/old/other.pyc
    `
  lines = `
    tests/old/client.pyc: extra: client.pyc is forbidden (line 6, unit=client)
    `
  expect_run(layout, files, broken("1 violation", lines))
}

test "of a sparse line's equally close names, the longest wins, and then the first" with scenarios {
  layout = `
    services/
      {service}/
    deploy/
      {service}.yaml optional
    `
  files = readmes("api app apps billing ledger orders search shipping users")
    + " deploy/appz.yaml deploy/apt.yaml"
  lines = `
    deploy/appz.yaml: extra: no line allows this file
    deploy/appz.yaml: near miss: close to apps.yaml (line 4, service=apps)
    deploy/apt.yaml: extra: no line allows this file
    deploy/apt.yaml: near miss: close to api.yaml (line 4, service=api)
    `
  expect_run(layout, files, broken("2 violations", lines))
}
