// Turns a layout's lines into rules.
import ./layout { Alternative, Choice, Clause, Contents, Count, Deep, Filter, Layout, Role, Rule }
import ./outline { Line, Word }
import ./scope { Scope }
import ./tree { Kind }

pub fn parse(text: Str) -> Layout {
  var placeholders = Scope.new()
  top = read_contents(outline.read(text), edit placeholders)
  Layout { top, lookups: placeholders.lookups }
}

fn read_contents(lines: [Line], edit placeholders: Scope) -> Contents {
  var clauses = List<Clause>(), is_open = false, ignored = List<Filter>()
  for line in lines {
    if line.says("...") {
      refuse_children(line)
      is_open = true
    } else if is_ignore(line) {
      refuse_children(line)
      ignored.append(read_filters(line, line.words[1..]))
    } else {
      clauses.push(read_clause(line, edit placeholders))
    }
  }

  Contents { clauses, is_open, ignored }
}

fn is_ignore(line: Line) -> Bool { line.words[0].text == "ignore" }

// Each kind, count and exception has one of these in it.
const keywords: List<Text> = [
  "link", "any", "optional", "forbidden", "exactly", "at", "to", "except",
]

fn read_filters(line: Line, words: [Word]) -> List<Filter> {
  if words.is_empty() { fail line.mistake("expected the names to leave out") }
  if words.any(word => word.pattern.has_placeholder()) {
    fail line.mistake("a name to leave out can't have a placeholder")
  }

  if words.first_where(word => keywords.has(word.text)) is some(keyword) {
    fail line.mistake("{keyword.text} can't be among the names to leave out, unless it's in quotes")
  }

  words.map(word => Filter { pattern: word.pattern, folders_only: word.ends_in_slash })
}

fn read_clause(line: Line, edit placeholders: Scope) -> Clause {
  if line.says("...") or is_ignore(line) {
    fail line.mistake("this is for a whole folder, and not an alternative")
  }

  if line.says("all of") {
    fail line.mistake("\"all of\" goes directly under \"one of\"")
  }

  if line.words[0].is_deep { return :deep(read_deep(line, edit placeholders)) }
  if not line.says("one of") { return :rule(read_rule(line, edit placeholders)) }

  require_children(line)
  var alternatives = List<Alternative>()
  placeholders.read_alternatives(line.children.size, (index, inner) => {
    alternatives.push(read_alternative(line.children[index], edit inner))
  })

  :choice(Choice { line: line.number, alternatives })
}

fn read_alternative(line: Line, edit placeholders: Scope) -> Alternative {
  var clauses = List<Clause>()
  if line.says("all of") {
    require_children(line)
    for child in line.children { clauses.push(read_clause(child, edit placeholders)) }
  } else {
    clauses.push(read_clause(line, edit placeholders))
  }

  Alternative { line: line.number, clauses }
}

fn require_children(line: Line) {
  if line.children.is_empty() { fail line.mistake("this needs lines indented under it") }
}

fn refuse_children(line: Line) {
  if line.children.first() is some(child) {
    fail child.mistake("this is indented under line {line.number}, which isn't a folder")
  }
}

// Returns how many words come before any `except`, and the names after it.
fn read_exceptions(line: Line) -> (Size, List<Filter>) {
  at = line.words[1..].find_where(word => word.text == "except") else return (line.words.size, [])
  (at + 1, read_filters(line, line.words[at + 2..]))
}

fn read_deep(line: Line, edit placeholders: Scope) -> Deep {
  name = line.words[0]
  entered = placeholders.enter_deep(line.number, name.pattern)
  (except_at, exceptions) = read_exceptions(line)
  if except_at > 1 {
    fail line.mistake("{name.text} has no count, so only except can follow it")
  }

  require_children(line)

  contents = read_contents(line.children, edit placeholders)
  placeholder = placeholders.leave_deep(entered)
  role: Role = match entered.borrows.first() {
    some(borrow) => :mirror(borrow)
    none => if contents.only_forbids() { :ban } else { :search }
  }

  Deep { line: line.number, placeholder, role, exceptions, contents }
}

fn read_rule(line: Line, edit placeholders: Scope) -> Rule {
  pattern = line.words[0].pattern
  (except_at, exceptions) = read_exceptions(line)
  (kind, count_words) = read_kind(line.words[..except_at])
  if kind != Kind.folder { refuse_children(line) }

  entered = placeholders.enter(line.number, pattern)
  is_exact = not pattern.has_wildcard() and not entered.captures
  count = read_count(line, count_words, is_exact)
  if count.is_forbidden() and not line.children.is_empty() {
    fail line.mistake("a forbidden folder can't have contents")
  }

  if count.is_forbidden() and entered.captures {
    fail line.mistake("a forbidden name can't capture a placeholder, so use *")
  }

  contents = if line.children.is_empty() {
    none
  } else {
    some(read_contents(line.children, edit placeholders))
  }

  placeholders.leave(entered)

  // allow(slow-guard): it runs once for each line of the layout, over that line's placeholders
  Rule {
    line: line.number,
    pattern,
    is_exact,
    kind,
    count,
    exceptions,
    contents,
    borrows: entered.borrows,
  }
}

// Returns the kind, which is none for any kind, and the words that follow it.
fn read_kind(words: [Word]) -> (Kind?, List<Text>) {
  rest = words[1..].map(word => copy word.text)
  if words[0].ends_in_slash { return (Kind.folder, rest) }

  match rest {
    ["link", ..] => (Kind.link, rest[1..])
    ["any", ..] => (none, rest[1..])
    else => (Kind.file, rest)
  }
}

fn read_count(line: Line, words: [Text], is_exact: Bool) -> Count {
  count = match words {
    [] => if is_exact { Count { least: 1, most: 1 } } else { Count { least: 0, most: none } }
    ["optional"] => Count { least: 0, most: 1 }
    ["forbidden"] => Count { least: 0, most: 0 }
    ["exactly", n] => Count { least: read_number(line, n), most: read_number(line, n) }
    ["at", "least", n] => Count { least: read_number(line, n), most: none }
    ["at", "most", n] => Count { least: 0, most: read_number(line, n) }
    [low, "to", high] => Count { least: read_number(line, low), most: read_number(line, high) }
    else => fail line.mistake(
      "after the name, expected optional, forbidden, exactly N, at least N, at most N or N to M"
        + " (a name with spaces needs quotes)"
    )
  }

  if count.most is some(most) and most < count.least { fail line.mistake("the range is backward") }
  if is_exact and count.least > 1 { fail line.mistake("only one entry can have this name") }

  count
}

fn read_number(line: Line, word: Str) -> Size {
  number = word.parse_digits(10) else fail line.mistake("{word} isn't a count")
  Size.of(number) else fail line.mistake("{word} isn't a count")
}
