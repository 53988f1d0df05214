import random
import ./helpers { all_words, is_within }
import ./outline

fn pattern_of(text: Str) -> Pattern { outline.read(text)[0].words[0].pattern }

fn index_of(patterns: [Text]) -> Patterns {
  var index = Patterns.new()
  for id, pattern in patterns { index.add(pattern_of(pattern), id) }
  index
}

fn close_names(pattern: Text, names: [Text], edits: Size) -> List<Text> {
  var index = index_of([pattern])
  names.filter(name => not index.within(name, edits).is_empty())
}

expect close_names("Été.md", ["éTÉ.MD", "Ete.md"], 0) == ["éTÉ.MD"]
expect close_names("src", ["scr", "sr", "srcs", "sxc", "rcs"], 1) == ["scr", "sr", "srcs", "sxc"]
expect close_names("*.yaml", ["a.yml", "b.ymal", "c.json"], 1) == ["a.yml", "b.ymal"]
expect close_names(`test_{a}.py`, ["tets_x.py", "x.py"], 1) == ["tets_x.py"]

expect allowed_edits(pattern_of("ab")) == 0
expect allowed_edits(pattern_of("src")) == 1
expect allowed_edits(pattern_of("*.py")) == 0
expect allowed_edits(pattern_of("README.md")) == 1
expect allowed_edits(pattern_of("Dockerfile")) == 2

fn expect_plain_answers(patterns: [Text], names: [Text]) {
  var index = index_of(patterns)
  for name in names {
    for edits in 0..=2 {
      expected = patterns.filter(pattern => is_within(pattern, name, edits))
      groups = index.within(name, edits)
      ids = Set.of(groups.flat_map(group => copy group)).keys().sorted()
      expect (name, edits, ids.map(id => copy patterns[id])) == (name, edits, expected)
      expect groups.all(group => group.is_sorted())
    }
  }
}

test "the search agrees with trying each edit on each name" {
  expect_plain_answers(all_words(["a", "b", "*", "?"], 4), all_words(["a", "b", "c"], 4))
}

// With so few, the trie has long stretches without a fork, and branches that lack some letters.
test "it also does for a few patterns that start or end alike" {
  var rng = random.new(1)
  stems = all_words(["a", "b", "c", "1", "*", "?"], 3)
  for _ in 0..400 {
    start = ["", "a", "*b", "ab1"][rng.below(4)]
    end = ["", "c", "a*", "ca?b"][rng.below(4)]
    patterns = List.filled_by(1 + rng.below(6), _ => start + stems[rng.below(stems.size)] + end)
    names = List.filled_by(20, _ => {
      letters = List.filled_by(1 + rng.below(9), _ => ["a", "b", "c", "1"][rng.below(4)])
      letters.join("")
    })

    expect_plain_answers(patterns, names)
  }
}

test "a pattern that's added after a search is found" {
  var index = index_of(["abc", "abd"])
  expect index.within("xyz", 0).is_empty()
  index.add(pattern_of("xyz"), 2)
  expect index.within("xyz", 0) == [[2]]
}

fn close_values(pattern: Str, xs: [Text], ys: [Text], name: Str, edits: Size) -> List<Text> {
  var lists: List<ValueTrie> = [ValueTrie.of(xs), ValueTrie.of(ys)]
  slots = Map<Text, Size>.of_pairs([("x", 0), ("y", 1)])
  groups = values_within(pattern_of(pattern), "x", slots, edit lists, name, edits)
  expect groups.all(group => Set.of(group.map(id => xs[id].char_count())).size == 1)
  Set.of(groups.flat_map(group => copy group)).keys().sorted().map(id => copy xs[id])
}

test "the values that are found are those that are close when they're filled in" {
  pattern = each(`{x}`, `a{x}`, `{x}b`, `{x}{y}`, `{y}c{x}`, `*{x}?{y}*`, `{z}{x}""{y}`)
  ys: List<Text> = ["ab", "c"]
  xs = all_words(["a", "b"], 3)
  for name in all_words(["a", "b", "c"], 4) {
    for edits in 0..=2 {
      open = pattern.replace(`{z}`, "?*").replace(`""`, "")
      expected = xs.filter(x => {
        ys.any(y => is_within(open.replace(`{x}`, x).replace(`{y}`, y), name, edits))
      })

      expect (name, edits, close_values(pattern, xs, ys, name, edits)) == (name, edits, expected)
    }
  }
}

test "a value is found whichever form its last sigma takes" {
  expect is_close(pattern_of("ΟΔΟΣ.txt"), "οδοσ.txt", 0)
  expect not is_close(pattern_of("ΟΔΟΣ.txt"), "οδος.txt", 0)
  expect close_values(`{x}.txt`, ["ΟΔΟΣ"], [], "οδοσ.txt", 0) == ["ΟΔΟΣ"]
}
