// What a folder that can't be read does to the rest of a check.
import ./checker
import ./findings { Finding }
import ./helpers { FakeTree, captures_x, findings_of, label, summary, violations }
import ./parser
import ./samples { Batch }
import ./tree { Tree }

const capture = "src/\n \{x}\n"

// These come after a line that captures {x}.
const borrowers: List<Text> = ["\{x}.c\n", "\{x}.c optional\n", "\{x}.c forbidden\n", "\{x}/\n b\n"]
const plain: List<Text> = ["b\n", "a.c\n", "a.c forbidden\n", "*.c\n"]

fn indented(lines: Str) -> Text { lines.lines().map(line => " {line}\n").join("") }

fn one_of(first: Str, second: Str) -> Text {
  "one of\n" + indented("all of\n{indented(first)}all of\n{indented(second)}")
}

// Every small choice whose lines depend on the folder src/.
fn layouts() -> List<Text> {
  var all = List<Text>()
  for first in borrowers {
    for second in borrowers + plain {
      all.push(capture + one_of(first, second))
      all.push(capture + one_of(second, first))
      all.push(one_of(capture + first, capture + second))
    }

    for second in plain {
      all.push(one_of(capture + first, "src/\n" + second))
      all.push(one_of("src/\n" + second, capture + first))
      for third in plain {
        all.push(one_of(one_of("src/\n" + second, capture + first), "src/\n" + third))
      }
    }
  }

  all.flat_map(layout => [copy layout, layout + "...", layout + "ignore *.c"])
}

// Every selection of the paths.
fn trees(paths: [Str]) -> List<Text> {
  var all: List<Text> = [""]
  for path in paths { all = all.flat_map(tree => [copy tree, "{tree} {path}"]) }
  all
}

test "a verdict that's reached without a folder holds whatever is in it" {
  set_time_limit(120s)
  for layout in layouts() {
    for rest in trees(["a.c", "b.c", "b", "a/b"]) {
      found = findings_of(layout, "src/! {rest}")
      verdict = findings.verdict(found)
      if verdict == :incomplete {
        expect found.any(each => each.path == "src/" and each.problem is :unreadable(_))
        continue
      }

      for hidden in trees(["src/a", "src/b"]) {
        truth = findings.verdict(findings_of(layout, "src/ {hidden} {rest}"))
        expect (layout, rest, hidden, verdict) == (layout, rest, hidden, truth)
      }
    }
  }
}

test "a listing that gets no answer is unchecked, and isn't taken for an empty folder"
    with Tree = FakeTree.new("") {
  Tree.list.answer_next(each(:timed_out, :canceled, :malformed))
  found = checker.check(parser.parse("README.md"))
  expect found == [Finding { path: "", problem: :unreadable("the system didn't answer") }]
}

test "a gap in the second of two borrowed values only lets off the names with the first" {
  layout = "teams/\n \{team}/\n  \{service}\n\{team}-\{service}.md"
  expect summary(layout, "teams/a/! teams/b/y a-x.md b-x.md b-y.md c-x.md")
    == `unknown_values a-{service}.md, extra b-x.md, extra c-x.md, unreadable teams/a/`
}

test "a gap under one of two keys only puts the matches with that value in doubt" {
  layout = `
    teams/
      {team}/
        {service}/
          {job}
    {team}/
      {service}/
        {job}
    `
  expect summary(layout, "teams/a/x/! teams/a/y/ a/x/j a/y/j")
    == `unknown_values a/x/{job}, extra a/y/j, unreadable teams/a/x/`

  shared = "\{service}.md\n{layout}"
  expect summary(shared, "x.md teams/a/! teams/b/x/ a/x/j b/x/j")
    == `unknown_values a/x/{job}, extra b/x/j, unreadable teams/a/`
}

test "a line that forbids lets nothing off, whatever its values might be" {
  expect summary(capture + `{x}.c forbidden`, "src/! a.c")
    == `extra a.c, unreadable src/, unknown_values {x}.c`
}

test "a file that may be an unread service's isn't one too many for a known one" {
  layout = "teams/\n */\n  \{service}/\n\{service}-*.yaml exactly 1"
  tree = "teams/a/api/ teams/b/! api-prod.yaml"
  unchecked = `unreadable teams/b/, unknown_values {service}-*.yaml`
  expect summary(layout, "{tree} api-v2-prod.yaml") == unchecked
  expect summary(layout, "{tree} api-dev.yaml") == "too_many api-*.yaml, {unchecked}"
}

fn miscounts(layout: Str, paths: Str) -> List<Text> {
  found = findings_of(layout, paths)
    .filter(finding => finding.problem is :missing(_, _) | :too_many(_, _))
  found.map(finding => "{label(finding)} {finding.path}")
}

test "a count is called wrong exactly if it's wrong whatever the unread values are" {
  set_time_limit(120s)
  y = "y/\n \{y}\n"
  sources = each(captures_x + y, y + captures_x)
  layout = sources + each(`{x}-*`, `{x}-{new}`, `{x}-{y}*`) + each(" exactly 1", " exactly 2")
  for known in trees(["x/open/a", "x/open/a-b"]) {
    for entries in trees(["a-1", "a-2", "a-b-1", "a-b-2", "a-b-c-1"]) {
      rest = "y/1 y/b x/open/ {known} {entries}"

      // These are all the values that an entry could fit for.
      truths = trees(["x/shut/a", "x/shut/a-b", "x/shut/a-b-c"])
        .map(hidden => miscounts(layout, "{rest} {hidden}"))
      certain = truths[0].filter(each => truths.all(truth => truth.has(each)))
      expect (rest, miscounts(layout, "{rest} x/shut/!")) == (rest, certain)
    }
  }
}

// With `a` as a known value, a-b-1 is in doubt for each of these.
const contested: List<Text> = [
  "\{x}-* any exactly 1\n",
  "\{x}-* any forbidden\n",
  "\{x}-*/\n \{x}\n",
  "\{x}-\{y} any\n\{y}\n",
]

test "an entry in doubt never gives a choice a verdict that the unread values could overturn" {
  set_time_limit(120s)
  choice = one_of(each(contested), each(contested + ["a-1\n", "a-b-1/\n"]))
  layout = captures_x + choice + each("", "...")
  for rest in trees(["a-1", "a-b-1/a", "a-b-1/a-b", "a-b-2", "1", "b-1"]) {
    verdict = findings.verdict(findings_of(layout, "x/open/a x/shut/! {rest}"))
    if verdict == :incomplete { continue }
    for hidden in ["", "x/shut/a-b"] {
      truth = findings.verdict(findings_of(layout, "x/open/a {hidden} {rest}"))
      expect (rest, hidden, verdict) == (rest, hidden, truth)
    }
  }
}

fn has_hint_for(name: Str, layout: Str, paths: Str) -> Bool {
  findings_of(layout, paths)
    .any(each => each.problem is :near_miss(wanted) and wanted.name() == name)
}

test "a known value gets a hint exactly if it would whatever the unread values are" {
  set_time_limit(120s)
  y = "y/\n \{y}\n"
  line = each(`{x}-*`, `{x}-eu.c`, `{x}-{new}`, `{x}-{y}.c`, `{x}-{y}*`, `{x}-*/`)
    + each(" optional", " forbidden", " optional except app*", " optional\nignore app-*")
  if line == `{x}-{new} forbidden` { return }  // The parser refuses it.

  // The exceptions lift this line for the unread values, so it asks for api-eu.c alone.
  asks = each(`{x}-eu.c`, `{x}-{y}.c`) + " except app* api-*-*"
  layout = each(captures_x + y, y + captures_x) + "{asks}\n{line}"
  for entry in ["app-eu.c", "api-ue.c", "api--eu.c", "api-eu.h", "api_eu.c"] {
    rest = "x/open/api y/eu {entry}"

    // These are all the values that an entry could fit for.
    is_certain = trees(["x/shut/app", "x/shut/api-"])
      .all(hidden => has_hint_for("api-eu.c", layout, "{rest} {hidden}"))
    expect (layout, entry, has_hint_for("api-eu.c", layout, "{rest} x/shut/!"))
      == (layout, entry, is_certain)
  }
}

test "an unreadable folder never makes up a violation, or turns a failure into a pass" {
  set_time_limit(120s)
  batch = each(Batch.all)
  for seed in 0..batch.size {
    sample = batch.sample(seed)
    layout = sample.top.text()
    paths = sample.paths.join(" ")
    truth = violations(findings_of(layout, paths))
    is_deep = batch is :nested | :mirrors
    for folder in sample.folders().filter(path => is_deep or path.count("/") <= 2) {
      found = findings_of(layout, "{paths} {folder}!")
      expect found.all(finding => finding.path == folder or not finding.path.starts_with(folder))
      match findings.verdict(found) {
        :fits => expect truth.is_empty()
        :broken => expect not truth.is_empty()
        :incomplete =>
          expect found.any(each => each.path == folder and each.problem is :unreadable(_))
      }

      // An entry that no line allows may also be forbidden, for a value that couldn't be read.
      made_up = violations(found).filter(each => {
        not truth.has(each) and not truth.has(each.replace("unwanted", "forbidden"))
      })

      // With a choice, knowing less can make another alternative the closest.
      if not sample.has_choice { expect (layout, folder, made_up) == (layout, folder, []) }
    }
  }
}
