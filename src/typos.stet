// Finds the names that nearly fit a pattern. An edit adds, drops or replaces a character, or swaps
// two neighbors, and case is ignored.
import unicode
import ./pattern { Pattern }

type Token = char(Char) | any_char | any_run

fn tokens_of(pattern: Pattern) -> List<Token> {
  var tokens = List<Token>()
  for part in pattern.parts {
    match part {
      :literal(text) => for c in unicode.lower(text).chars { tokens.push(:char(c)) }
      :any_char => tokens.push(:any_char)
      :any_run => tokens.push(:any_run)
      :placeholder(_) => tokens.extend([:any_char, :any_run])
    }
  }

  tokens
}

pub const max_edits = 2

// How many edits still look like a slip. A short name is close to too many others, and a short
// pattern such as `*.py` even more so.
pub fn allowed_edits(pattern: Pattern) -> Size {
  letters = tokens_of(pattern).count(token => token is :char(_))
  shortest = if pattern.exact_name() is none { 4 } else { 3 }
  if letters < shortest { 0 } else if letters < 10 { 1 } else { max_edits }
}

// `names` is sorted, so that a search can deal with all those that share a prefix at once.
pub type Names { names: List<Name> }

data Name { chars: List<Char>, id: Size }

pub fn Names.new(ids: [Size], name_of: fn(Size) -> Text) -> Names {
  var names = ids.map(id => Name { chars: unicode.lower(name_of(id)).char_list(), id })
  names.sort_with((a, b) => a.chars < b.chars)
  Names { names }
}

// Returns the ids of the names that would fit after that many edits or fewer.
pub fn Names.within(self, pattern: Pattern, edits: Size) -> List<Size> {
  tokens = tokens_of(pattern)
  var rows: List<Row> = [first_row(tokens)], prefix = List<Char>(), found = List<Size>(), at = 0
  while at < @names.size {
    chars = @names[at].chars
    while not starts_with(chars, prefix) { _ = prefix.pop() }
    rows.truncate(prefix.size + 1)

    while prefix.size < chars.size and is_alive(rows[prefix.size], edits) {
      prefix.push(chars[prefix.size])
      rows.push(next_row(tokens, rows, prefix))
    }

    if is_alive(rows[prefix.size], edits) {
      if rows[prefix.size][tokens.size] <= edits { found.push(@names[at].id) }
      at += 1
    } else {
      at += @names[at..].partition_point(name => starts_with(name.chars, prefix))
    }
  }

  found
}

fn starts_with(chars: [Char], prefix: [Char]) -> Bool { chars.first_items(prefix.size) == prefix }

// For one prefix of a name, item i is the fewest edits that make it fit the first i tokens.
type Row = List<Int>

// Whether a name with this prefix could still be close enough.
fn is_alive(row: Row, edits: Size) -> Bool { row.any(cost => cost <= edits) }

fn first_row(tokens: [Token]) -> Row {
  var row: Row = [0]
  for i, token in tokens {
    row.push(row[i] + if token is :any_run { 0 } else { 1 })
  }

  row
}

// `rows` has a row for each shorter prefix.
fn next_row(tokens: [Token], rows: [Row], prefix: [Char]) -> Row {
  last = prefix.size - 1
  above = rows[last]
  var row = List.filled(tokens.size + 1, prefix.size)
  for i, token in tokens {
    if token is :any_run {
      row[i + 1] = min(row[i], above[i + 1])
      continue
    }

    fits = token is :any_char or token == :char(prefix[last])
    row[i + 1] = min(min(row[i], above[i + 1]) + 1, above[i] + if fits { 0 } else { 1 })
    if i > 0
        and last > 0
        and token == :char(prefix[last - 1])
        and tokens[i - 1] == :char(prefix[last]) {
      row[i + 1] = min(row[i + 1], rows[last - 1][i - 1] + 1)
    }
  }

  row
}
