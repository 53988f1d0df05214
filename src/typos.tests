import ./outline

fn pattern_of(text: Str) -> Pattern { outline.read(text)[0].words[0].pattern }

fn index_of(patterns: [Text]) -> Patterns {
  var index = Patterns.new()
  for id, pattern in patterns { index.add(pattern_of(pattern), id) }
  index
}

fn close_names(pattern: Text, names: [Text], edits: Size) -> List<Text> {
  names.filter(name => not index_of([pattern]).within(name, edits).is_empty())
}

expect close_names("Été.md", ["éTÉ.MD", "Ete.md"], 0) == ["éTÉ.MD"]
expect close_names("src", ["scr", "sr", "srcs", "sxc", "rcs"], 1) == ["scr", "sr", "srcs", "sxc"]
expect close_names("*.yaml", ["a.yml", "b.ymal", "c.json"], 1) == ["a.yml", "b.ymal"]
expect close_names(`test_{a}.py`, ["tets_x.py", "x.py"], 1) == ["tets_x.py"]

expect allowed_edits(pattern_of("ab")) == 0
expect allowed_edits(pattern_of("src")) == 1
expect allowed_edits(pattern_of("*.py")) == 0
expect allowed_edits(pattern_of("README.md")) == 1
expect allowed_edits(pattern_of("Dockerfile")) == 2

// Tries each edit at the front of the name.
fn is_within(pattern: Str, name: Str, edits: Int) -> Bool {
  if edits < 0 { return false }
  if pattern.is_empty() { return name.size <= edits }
  if pattern[0] == '*' {
    return is_within(pattern[1..], name, edits)
      or (name != "" and is_within(pattern, name[1..], edits))
  }

  if is_within(pattern[1..], name, edits - 1) { return true }
  if name.is_empty() { return false }

  is_same = pattern[0] == '?' or pattern[0] == name[0]
  is_swap = pattern.size > 1 and name.size > 1 and pattern[0] == name[1] and pattern[1] == name[0]
  is_within(pattern, name[1..], edits - 1)
    or is_within(pattern[1..], name[1..], if is_same { edits } else { edits - 1 })
    or (is_swap and is_within(pattern[2..], name[2..], edits - 1))
}

fn all_words(letters: [Str], longest: Int) -> List<Text> {
  var words: List<Text> = [""]
  for _ in 0..longest {
    words = [""] + words.flat_map(word => letters.map(letter => word + letter))
  }

  words.filter(word => word != "" and not word.contains("**"))
}

test "the search agrees with trying each edit on each name" {
  patterns = all_words(["a", "b", "*", "?"], 4)
  index = index_of(patterns)
  for name in all_words(["a", "b", "c"], 4) {
    for edits in 0..=2 {
      expected = patterns.filter(pattern => is_within(pattern, name, edits))
      expect index.within(name, edits).sorted().map(id => copy patterns[id]) == expected
    }
  }
}
