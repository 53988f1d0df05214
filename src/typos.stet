// Finds the patterns that a name nearly fits. An edit adds, drops or replaces a character, or swaps
// two neighbors, and case is ignored.
part slots

import unicode
import ./pattern { Part, Pattern }
import ./trie { Branch, Needs, Token, Trie }

fn tokens_of(pattern: Pattern) -> List<Token> {
  var tokens = List<Token>()
  for part in pattern.parts {
    match part {
      :literal(text) => for c in unicode.lower(text).chars { tokens.push(:char(c)) }
      :any_char => tokens.push(:any_char)
      :any_run => tokens.push(:any_run)
      :placeholder(_) => tokens.extend([:any_char, :any_run])
    }
  }

  tokens
}

pub const max_edits = 2

// How many edits still look like a slip. A short name is close to too many others, and a short
// pattern such as `*.py` even more so.
pub fn allowed_edits(pattern: Pattern) -> Size {
  letters = tokens_of(pattern).count(token => token is :char(_))
  shortest = if pattern.exact_name() is none { 4 } else { 3 }
  if letters < shortest { 0 } else if letters < 10 { 1 } else { max_edits }
}

pub type Patterns { trie: Trie }

pub fn Patterns.new() -> Patterns { Patterns { trie: Trie.new() } }

pub fn Patterns.add(edit self, pattern: Pattern, id: Size) { @trie.add(tokens_of(pattern), id) }

// Returns the ids of the patterns that the name would fit after that many edits or fewer. They come
// in groups, each in the order in which they were added, and an id may be in several.
pub fn Patterns.within(edit self, name: Str, edits: Size) -> List<List<Size>> {
  var search = Search.new(unicode.lower(name).char_list())
  ends = search.ends_from(edit @trie, [Spot { at: 0, edits }])
  ends.filter(end => search.can_stop(end.spot)).map(end => @trie.ids(end.branch))
}

pub fn is_close(pattern: Pattern, name: Str, edits: Size) -> Bool {
  var only = Patterns.new()
  only.add(pattern, 0)
  not only.within(name, edits).is_empty()
}

// How much of a name has been read, and how many edits are left. Halfway through a swap, both of
// its characters count as read, and the first of them has to be the pattern's next token.
data Spot { at: Size, edits: Size, is_swapping: Bool = false }

// The first character that no token has stood for yet.
fn Spot.next(self) -> Size {
  if @is_swapping { @at - 2 } else { @at }
}

fn Spot.after_edit(self, read: Size) -> Spot { Spot { at: @at + read, edits: @edits - 1 } }

// Some patterns that have ended, and where in the name.
data End { branch: Branch, spot: Spot }

data Search {
  chars: List<Char>,
  rests: List<Needs>,  // what the name has from each character on
  ends: List<End> = [],
  // For a `*` and the edits that are left, the first character from which it's been tried.
  runs: Map<(Branch, Size), Size> = Map(),
}

fn Search.new(take chars: List<Char>) -> Search {
  var rests = List.filled(chars.size + 1, Needs {})
  for at, c in reverse chars { rests[at] = rests[at + 1].plus(:char(c)) }
  Search { chars, rests }
}

fn Search.ends_from(edit self, edit trie: Trie, starts: [Spot]) -> List<End> {
  root = trie.root() else return []
  for start in starts { @walk(edit trie, root, start) }
  @runs.clear()
  @ends.take()
}

fn Search.can_stop(self, spot: Spot) -> Bool {
  not spot.is_swapping and @chars.size - spot.at <= spot.edits
}

fn Search.walk(edit self, edit trie: Trie, branch: Branch, spot: Spot) {
  if trie.needs(branch).beyond(@rests[spot.next()]) > spot.edits { return }

  shared = trie.shared(branch)
  if shared.is_empty() { return @walk_fork(edit trie, branch, spot) }

  // An edit never helps where the only token that can come is the name's next character.
  var same = 0
  while not spot.is_swapping and same < shared.size and @token_at(spot.at + same) == shared[same] {
    same += 1
  }

  if same > 0 {
    return @walk(edit trie, branch.deeper(same), Spot { at: spot.at + same, edits: spot.edits })
  }

  token = copy shared[0]
  if token is not :char(_) or spot.is_swapping {
    @follow(edit trie, token, branch.deeper(1), spot)
  } else if spot.edits > 0 {
    @try_edits(edit trie, branch, branch.deeper(1), spot)
    if @token_at(spot.at + 1) == token { @swap(edit trie, branch.deeper(1), spot) }
  }
}

fn Search.walk_fork(edit self, edit trie: Trie, branch: Branch, spot: Spot) {
  if trie.has_ends(branch) { @ends.push(End { branch, spot }) }

  for token in [some(Token.any_run), some(Token.any_char), @token_at(spot.next())] {
    if token is some(each) and trie.child(branch, each) is some(child) {
      @follow(edit trie, each, child, spot)
    }
  }

  if spot.edits == 0 or spot.is_swapping { return }
  if trie.past_any_char(branch) is some(past) { @try_edits(edit trie, branch, past, spot) }
  if @token_at(spot.at + 1) is some(second) and trie.child(branch, second) is some(child) {
    @swap(edit trie, child, spot)
  }
}

fn Search.token_at(self, at: Size) -> Token? { :char(try @chars.get(at)) }

// Goes on past a wildcard, or past the name's next character.
fn Search.follow(edit self, edit trie: Trie, token: Token, past: Branch, spot: Spot) {
  at = spot.at
  edits = spot.edits
  if spot.is_swapping {
    if @token_at(spot.next()) == token { @walk(edit trie, past, Spot { at, edits }) }
  } else if token is :any_run {
    tried = copy (@runs.get((past, edits)) else @chars.size + 1)
    @runs[(past, edits)] = min(at, tried)
    for end in at..tried { @walk(edit trie, past, Spot { at: end, edits }) }
  } else if at < @chars.size {
    @walk(edit trie, past, Spot { at: at + 1, edits })
  } else if edits > 0 {
    @walk(edit trie, past, spot.after_edit(read: 0))
  }
}

// The name lacks the patterns' next character, has another in its place, or has one before it.
fn Search.try_edits(edit self, edit trie: Trie, here: Branch, past: Branch, spot: Spot) {
  @walk(edit trie, past, spot.after_edit(read: 0))
  if spot.at == @chars.size { return }
  @walk(edit trie, past, spot.after_edit(read: 1))
  @walk(edit trie, here, spot.after_edit(read: 1))
}

fn Search.swap(edit self, edit trie: Trie, past: Branch, spot: Spot) {
  @walk(edit trie, past, Spot { ..spot.after_edit(read: 2), is_swapping: true })
}
