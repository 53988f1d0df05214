// Finds the patterns that a name nearly fits. An edit adds, drops or replaces a character, or swaps
// two neighbors, and case is ignored.
import unicode
import ./pattern { Pattern }

type Token = char(Char) | any_char | any_run

fn tokens_of(pattern: Pattern) -> List<Token> {
  var tokens = List<Token>()
  for part in pattern.parts {
    match part {
      :literal(text) => for c in unicode.lower(text).chars { tokens.push(:char(c)) }
      :any_char => tokens.push(:any_char)
      :any_run => tokens.push(:any_run)
      :placeholder(_) => tokens.extend([:any_char, :any_run])
    }
  }

  tokens
}

pub const max_edits = 2

// How many edits still look like a slip. A short name is close to too many others, and a short
// pattern such as `*.py` even more so.
pub fn allowed_edits(pattern: Pattern) -> Size {
  letters = tokens_of(pattern).count(token => token is :char(_))
  shortest = if pattern.exact_name() is none { 4 } else { 3 }
  if letters < shortest { 0 } else if letters < 10 { 1 } else { max_edits }
}

// A trie, so that a search can deal with all the patterns that share a prefix at once. A trie of
// names wouldn't do, since no prefix of a name rules out a pattern such as `*a`.
pub type Patterns { nodes: List<Node> }

// One prefix. `ids` has the patterns that end with it.
data Node { ids: List<Size> = [], edges: List<Edge> = [] }
data Edge { token: Token, node: Size }

const root = 0

pub fn Patterns.new() -> Patterns { Patterns { nodes: [Node {}] } }

pub fn Patterns.add(edit self, pattern: Pattern, id: Size) {
  var node: Size = root
  for token in tokens_of(pattern) { node = @child(node, token) }
  @nodes[node].ids.push(id)
}

// Adds the child if it's new.
fn Patterns.child(edit self, parent: Size, token: Token) -> Size {
  if @nodes[parent].edges.first_where(each => each.token == token) is some(edge) {
    return edge.node
  }

  node = @nodes.size
  @nodes.push(Node {})
  @nodes[parent].edges.push(Edge { token, node })
  node
}

// Returns the ids of the patterns that the name would fit after that many edits or fewer.
pub fn Patterns.within(self, name: Str, edits: Size) -> List<Size> {
  chars = unicode.lower(name).char_list()
  var search = Search { chars, edits, rows: [List.filled_by(chars.size + 1, size => size)] }
  search.visit(@nodes, root)
  take search.found
}

// `rows` has a row for `prefix`, and one for each shorter prefix before that.
data Search {
  chars: List<Char>,
  edits: Size,
  rows: List<Row>,
  prefix: List<Token> = [],
  found: List<Size> = [],
}

fn Search.visit(edit self, nodes: [Node], node: Size) {
  row = @rows[@prefix.size]
  if not is_alive(row, @edits) { return }
  if row[@chars.size] <= @edits { @found.extend(nodes[node].ids) }

  for edge in nodes[node].edges {
    @prefix.push(edge.token)
    @rows.push(next_row(@chars, @rows, @prefix))
    @visit(nodes, edge.node)
    _ = @rows.pop()
    _ = @prefix.pop()
  }
}

// For one prefix of a pattern, item i is the fewest edits that make the first i characters fit it.
type Row = List<Int>

// Whether a pattern with this prefix could still be close enough.
fn is_alive(row: Row, edits: Size) -> Bool { row.any(cost => cost <= edits) }

// `rows` has a row for each shorter prefix.
fn next_row(chars: [Char], rows: [Row], prefix: [Token]) -> Row {
  last = prefix.size - 1
  token = prefix[last]
  above = rows[last]
  var row = List.filled(chars.size + 1, above[0] + if token is :any_run { 0 } else { 1 })
  for i, c in chars {
    if token is :any_run {
      row[i + 1] = min(row[i], above[i + 1])
      continue
    }

    fits = token is :any_char or token == :char(c)
    row[i + 1] = min(min(row[i], above[i + 1]) + 1, above[i] + if fits { 0 } else { 1 })
    if i > 0 and last > 0 and token == :char(chars[i - 1]) and prefix[last - 1] == :char(c) {
      row[i + 1] = min(row[i + 1], rows[last - 1][i - 1] + 1)
    }
  }

  row
}
