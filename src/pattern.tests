table Token | part: Part {
  a         | :literal("a")
  dash      | :literal("-")
  accent    | :literal("é")
  question  | :any_char
  star      | :any_run
  x         | :placeholder("x")
  y         | :placeholder("y")
}

fn pattern_of(tokens: [Token]) -> Pattern {
  var pattern = Pattern {}
  for token in tokens { pattern.add(token.part) }
  pattern
}

fn captured(tokens: [Token], name: Str) -> Text? {
  bindings = try pattern_of(tokens).capture(name)
  bindings.map(binding => "{binding.name}={binding.value}").join(" ")
}

expect captured([:x, :dash, :y], "a-b-c") == "x=a y=b-c"
expect captured([:x, :dash, :x], "a-b-a-b") == "x=a-b"
expect captured([:x, :dash, :x], "a-b") == none
expect captured([:x, :dash], "-") == none
expect captured([:x, :y], "éé") == "x=é y=é"
expect captured([:question], "é") == ""
expect captured([:star, :a], ".a") == ""

expect length_of("é" + system.decode_file_name([0xff])) == 3

test "a value is never read as a pattern" {
  filled = pattern_of([:a, :x]).fill([Binding { name: "x", value: "*" }])
  expect filled.exact_name() == "a*"
  expect not filled.fits("ab")
}

test "many stars don't take exponential time" {
  var tokens: List<Token> = [:x, :dash]
  for _ in 0..12 { tokens.extend([:star, :a]) }
  tokens.extend([:x, :dash])
  name = "b-" + "a".repeat(250) + "-"
  expect not pattern_of(tokens).fits(name)
  expect pattern_of(tokens).longest_values(["x"], name) == none
}

// Tries every way to share out the characters, shortest first.
fn plain_captures(parts: [Part], name: [Char], known: [Binding]) -> List<List<Binding>> {
  [part, ..] = parts else return if name.is_empty() { [copy known] } else { [] }
  var all = List<List<Binding>>()
  for size in 0..=name.size {
    piece = name[..size].map(c => "{c}").join("")
    var next = copy known
    is_allowed = match part {
      :literal(text) => piece == text
      :any_char => size == 1
      :any_run => true
      :placeholder(placeholder) => {
        if not known.any(each => each.name == placeholder) {
          next.push(Binding { name: placeholder, value: piece })
        }

        size > 0 and next.has(Binding { name: placeholder, value: piece })
      }
    }

    if is_allowed { all.append(plain_captures(parts[1..], name[size..], next)) }
  }

  all
}

fn expect_plain_answers(pattern: Pattern, name: Str) {
  all = plain_captures(pattern.parts, name.char_list(), [])
  expect pattern.capture(name) == all.first()

  selections: List<List<Text>> = [["x"], ["x", "y"]]
  for counted in selections {
    lengths =
      all.map(values => values.filter(each => counted.has(each.name)).sum(each => each.value.size))
    expect pattern.longest_values(counted, name) == lengths.max()
  }
}

test "every short pattern agrees with a plain search on every short name" {
  var patterns: List<List<Token>> = [[]], names: List<Text> = [""]
  for _ in 0..4 {
    patterns = [[]] + patterns.flat_map(tokens => Token.all.map(token => tokens + [token]))
    names = [""] + names.flat_map(name => [name + "a", name + "é"])
  }

  for tokens in patterns {
    pattern = pattern_of(tokens)
    for name in names { expect_plain_answers(pattern, name) }
  }
}

type Tokens = List<Token> where it.size <= 7
type Letters = List<Bool> where it.size <= 10

test "longer ones agree too" (tokens: Tokens, letters: Letters) {
  name = letters.map(is_dash => if is_dash { "-" } else { "a" }).join("")
  expect_plain_answers(pattern_of(tokens), name)
}
