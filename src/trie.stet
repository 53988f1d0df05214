// Files patterns by their tokens, so that a search can deal with all that share a prefix at once. A
// trie of names wouldn't do, since no prefix of a name rules out a pattern such as `*a`.
//
// Besides a child for each token, a fork has one with the patterns of all its characters. An edit
// goes there, and so costs no more with Chinese names than with numbers. Few of those children are
// ever needed, so each is built when a search first asks for it.

pub type Token = char(Char) | any_char | any_run

pub type Trie { words: List<Word> = [], nodes: List<Node> = [] }

data Word { tokens: List<Token>, id: Size }

// The words that are left after `depth` tokens. Most branches have one, and so need no node.
pub type Branch { holder: Holder, depth: Size }
type Holder = word(Size) | node(Size)

data Node {
  words: List<Size>,          // in the order in which they were added
  fork: Size,                 // Up to this depth, they all go on with the same tokens.
  needs: Needs,               // what they all ask for after the fork
  ids: List<Size>,            // of those that end at the fork
  edges: List<Edge>? = none,  // sorted by code
  past_any_char: Holder? = none,
}

data Edge { code: Int, to: Holder }

table code_of(token: Token) -> Int {
  :any_run  => -2
  :any_char => -1
  :char(c)  => Int(c)
}

// How many characters some tokens ask for, with a bit for each that they name.
pub data Needs { count: Size = 0, bits: u64 = 0 }

pub fn Needs.plus(self, token: Token) -> Needs {
  match token {
    :any_run => self
    :any_char => Needs { count: @count + 1, bits: @bits }
    :char(c) => Needs { count: @count + 1, bits: @bits | bit_of(c) }
  }
}

// Characters may share a bit, though no digit does with a lowercase letter.
fn bit_of(c: Char) -> u64 {
  u64(1) << ((Int(c) + if Int(c) < 64 { 32 } else { 0 }) % 64)
}

// The fewest edits that could meet these needs, with a text that has those.
pub fn Needs.beyond(self, had: Needs) -> Int {
  max(@count - had.count, Int((@bits & ~had.bits).count_ones()))
}

pub fn Trie.new() -> Trie { Trie {} }

pub fn Trie.add(edit self, take tokens: List<Token>, id: Size) {
  @words.push(Word { tokens, id })
  @nodes.clear()
}

// Returns none if there are no words.
pub fn Trie.root(edit self) -> Branch? {
  if @words.is_empty() { return none }
  if not @nodes.is_empty() { return Branch { holder: :node(0), depth: 0 } }
  Branch { holder: @hold(List.filled_by(@words.size, word => word), 0), depth: 0 }
}

// Only the words' tokens from `depth` on still matter.
fn Trie.hold(edit self, take words: List<Size>, depth: Size) -> Holder {
  if words is [only] { return :word(only) }

  first = @words[words[0]].tokens
  var fork = depth
  while fork < first.size and words.all(word => @words[word].tokens.get(fork) == first[fork]) {
    fork += 1
  }

  var needs = needs_of(first[fork..]), ids = List<Size>()
  for word in words {
    if @words[word].tokens.size == fork { ids.push(@words[word].id) }
    own = needs_of(@words[word].tokens[fork..])
    needs = Needs { count: min(needs.count, own.count), bits: needs.bits & own.bits }
  }

  @nodes.push(Node { words, fork, needs, ids })
  :node(@nodes.size - 1)
}

fn needs_of(tokens: [Token]) -> Needs {
  var needs = Needs {}
  for token in tokens { needs = needs.plus(token) }
  needs
}

// The tokens that all the branch's words go on with. There are none at a fork.
pub fn Trie.shared(self, branch: Branch) -> [Token] {
  match branch.holder {
    :word(word) => @words[word].tokens[branch.depth..]
    :node(node) => @words[@nodes[node].words[0]].tokens[branch.depth..@nodes[node].fork]
  }
}

// Goes past some of the shared tokens.
pub fn Branch.deeper(self, count: Size) -> Branch {
  Branch { holder: @holder, depth: @depth + count }
}

// Some of what each of the branch's words still asks for.
pub fn Trie.needs(self, branch: Branch) -> Needs {
  if branch.holder is :node(node) { @nodes[node].needs } else { Needs {} }
}

// The functions from here on are for a branch that's at a fork.
pub fn Trie.child(edit self, branch: Branch, token: Token) -> Branch? {
  :node(node) = branch.holder else return none
  Branch { holder: try @edge(node, code_of(token)), depth: branch.depth + 1 }
}

// The words that go on with a character, whichever it is.
pub fn Trie.past_any_char(edit self, branch: Branch) -> Branch? {
  :node(node) = branch.holder else return none
  if @nodes[node].past_any_char is none {
    words =
      @nodes[node].words.filter(word => @words[word].tokens.get(branch.depth) is some(:char(_)))
    if words.is_empty() { return none }
    holder = @hold(words, branch.depth + 1)
    @nodes[node].past_any_char = holder
  }

  Branch { holder: try @nodes[node].past_any_char, depth: branch.depth + 1 }
}

pub fn Trie.has_ends(self, branch: Branch) -> Bool {
  if branch.holder is :node(node) { not @nodes[node].ids.is_empty() } else { true }
}

// The ids of the words that end here, in the order in which they were added.
pub fn Trie.ids(self, branch: Branch) -> List<Size> {
  match branch.holder {
    :word(word) => [@words[word].id]
    :node(node) => copy @nodes[node].ids
  }
}

fn Trie.edge(edit self, node: Size, code: Int) -> Holder? {
  if @nodes[node].edges is none {
    built = @edges_of(node)
    @nodes[node].edges = built
  }

  edges = try @nodes[node].edges
  edge = try edges.get(edges.partition_point(each => each.code < code))
  if edge.code == code { edge.to } else { none }
}

fn Trie.edges_of(edit self, node: Size) -> List<Edge> {
  fork = copy @nodes[node].fork
  var coded =
    @nodes[node].words.filter_map(word => (code_of(try @words[word].tokens.get(fork)), word))
  coded.sort_by_int(each => each.0)

  var edges = List<Edge>()
  for alike in coded.chunks_by(each => each.0) {
    edges.push(Edge { code: alike[0].0, to: @hold(alike.map(each => each.1), fork + 1) })
  }

  edges
}
