// A sparse line skips most of its names, which mustn't change the report.
import random { Rng }
import ./helpers { sparse_and_listed }
import ./samples

// Returns how many hints the report has.
fn expect_same(layout: Str, paths: Str) -> Int {
  (sparse, listed) = sparse_and_listed(layout, paths)
  expect (layout, paths, sparse) == (layout, paths, listed)
  listed.count(line => line.contains(": near miss: "))
}

test "the model's samples get the same report with sparse lines as without" {
  set_time_limit(120s)
  style = each(0..5)
  for number in 0..1000 {
    seed = u64(number)
    sample = match style {
      0 => samples.make(seed, samples.varied)
      1 => samples.make(seed, samples.ambiguous)
      2 => samples.make(seed, samples.nested)
      3 => samples.make_mirrors(seed)
      else => samples.make_lookalikes(seed)
    }

    closed = sample.paths.filter(path => path.ends_with("b/")).map(path => "{path}!")
    for paths in [sample.paths, sample.paths + closed] {
      _ = expect_same(sample.top.text(), paths.join(" "))
    }
  }
}

const values: List<Text> = ["a", "ab", "ba", "AB", "a-b", "abc", "abc-ab", "é", "ΑΣ", "ας", "ασ"]

// The values of {x} and {y} are captured together, and those of {z} apart.
const sources = "s/\n \{x}/\n  \{y}\nz/\n \{z}\n"

const patterns: List<Text> = [
  `{x}`,
  `{y}.conf`,
  `{x}-{y}.c`,
  `{y}-{x}.config`,
  `{x}{z}.conf`,
  `{z}-{y}-{x}`,
  `{x}-{x}.conf`,
  `*{y}*.conf`,
  `{z}?{x}-{new}.c`,
  "ab-a.c",
]

fn pick(edit rng: Rng, choices: [Text]) -> Text { choices[rng.below(choices.size)] }

// Some name that fits the pattern, often after a slip or two.
fn name_like(edit rng: Rng, pattern: Str) -> Text {
  var filled = pattern.replace("*", "").replace("?", "-")
  for each in [`{x}`, `{y}`, `{z}`, `{new}`] {
    filled = filled.replace(each, pick(edit rng, values))
  }

  var chars = filled.chars.map(c => "{c}")
  for _ in 0..rng.below(3) {
    at = rng.below(chars.size)
    match rng.below(3) {
      0 => chars[at] = pick(edit rng, ["a", "b", "-", "ς"])
      1 => chars.insert(at, pick(edit rng, ["a", "b", "-", "ς"]))
      else => if at > 0 { chars.swap(at - 1, at) }
    }
  }

  chars.join("")
}

test "so do names that are a slip or two from those of a line with several placeholders" {
  set_time_limit(120s)
  var rng = random.new(each(u64(1), 2)), hints = 0
  for _ in 0..1000 {
    var paths: List<Text> = ["s/", "z/", "d/"]
    for _ in 0..6 {
      paths.push("s/{pick(edit rng, values)}/{pick(edit rng, values)}")
      paths.push("z/{pick(edit rng, values)}")
    }

    if rng.below(8) == 0 { paths.push("s/ab/!") }

    // The lines are beside each other, in a choice, under `**/`, or in two listings of one folder.
    (start, between) = [
      ("d/\n  ", "\n  "),
      ("d/\n one of\n  ", "\n  "),
      ("d/\n **/\n  ", "\n  "),
      ("d/\n  ", "\nd/\n  "),
    ][rng.below(4)]

    var lines = List<Text>()
    for index in 0..2 {
      pattern = pick(edit rng, patterns)
      count = pick(edit rng, ["optional", "optional", "at least 0", "at least 1"])
      exception = pick(edit rng, ["", "", "except ab*"])
      lines.push("{pattern.replace("new", "new{index}")} {count} {exception}")
      for _ in 0..4 {
        folder = pick(edit rng, ["d/", "d/", "d/e/"])
        paths.push(folder + name_like(edit rng, pattern) + pick(edit rng, ["", "", "", "/"]))
      }
    }

    hints += expect_same(sources + start + lines.join(between), paths.join(" "))
  }

  expect hints > 1000
}

test "each match has its own values for near misses" {
  layout = "*/\n src/\n  \{unit}.c\n doc/\n  \{unit}.md optional"
  (sparse, _) = sparse_and_listed(layout, "a/src/one.c a/doc/twp.md b/src/two.c b/doc/twp.md")
  expect sparse.filter(line => line.contains("near miss"))
    == ["b/doc/twp.md: near miss: close to two.md (line 5, unit=two)"]
}
