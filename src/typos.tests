import ./helpers { all_words, is_within }
import ./outline

fn pattern_of(text: Str) -> Pattern { outline.read(text)[0].words[0].pattern }

fn index_of(patterns: [Text]) -> Patterns {
  var index = Patterns.new()
  for id, pattern in patterns { index.add(pattern_of(pattern), id) }
  index
}

fn close_names(pattern: Text, names: [Text], edits: Size) -> List<Text> {
  names.filter(name => not index_of([pattern]).within(name, edits).is_empty())
}

expect close_names("Été.md", ["éTÉ.MD", "Ete.md"], 0) == ["éTÉ.MD"]
expect close_names("src", ["scr", "sr", "srcs", "sxc", "rcs"], 1) == ["scr", "sr", "srcs", "sxc"]
expect close_names("*.yaml", ["a.yml", "b.ymal", "c.json"], 1) == ["a.yml", "b.ymal"]
expect close_names(`test_{a}.py`, ["tets_x.py", "x.py"], 1) == ["tets_x.py"]

expect allowed_edits(pattern_of("ab")) == 0
expect allowed_edits(pattern_of("src")) == 1
expect allowed_edits(pattern_of("*.py")) == 0
expect allowed_edits(pattern_of("README.md")) == 1
expect allowed_edits(pattern_of("Dockerfile")) == 2

test "the search agrees with trying each edit on each name" {
  patterns = all_words(["a", "b", "*", "?"], 4)
  index = index_of(patterns)
  for name in all_words(["a", "b", "c"], 4) {
    for edits in 0..=2 {
      expected = patterns.filter(pattern => is_within(pattern, name, edits))
      expect index.within(name, edits).sorted().map(id => copy patterns[id]) == expected
    }
  }
}
