// Decides, as a layout is read, which line captures each placeholder and which lines borrow it.
import ./layout { Borrow, Lookup }
import ./outline { Mistake }
import ./pattern { Pattern }

pub type Scope {
  pub readonly lookups: List<Lookup> = [],
  // the placeholders that have a value on the current line, outermost first
  bound: List<Text> = [],
  sources: List<Source> = [],
  retired: List<Source> = [],  // captured in an alternative of a choice that has ended
  path: Text? = none,          // the placeholder of the `**/` that the current line is under
  spellings: Map<Text, Spelling> = Map(),
}
  // No placeholder is a slip for one that was written before it.
  claim every later in 0..@spellings.size {
    every earlier in 0..later {
      not is_slip(@spellings.key_at(later), @spellings.key_at(earlier))
    }
  }

// How a placeholder was first written.
data Spelling { line: Int, has_stars: Bool }

// The line that captures a placeholder, and all that's bound in a match of that line.
data Source { name: Text, line: Int, bound: List<Text>, path: Text? }

pub data Entered { borrows: List<Borrow>, captures: Bool, outer_size: Size }

pub fn Scope.new() -> Scope { Scope {} }

// Binds a line's placeholders until `leave`.
pub fn Scope.enter(edit self, line: Int, pattern: Pattern, has_stars: Bool = false) -> Entered {
  claim if succeeds {
    every part in pattern.parts {
      if part is :placeholder(name) { @spellings.has(name) }
    }
  }

  for part in pattern.parts {
    if part is :placeholder(name) { @keep_spelling(name, Spelling { line, has_stars }) }
  }

  outer_size = @bound.size
  var borrows = List<Borrow>()
  for name in @sources.map(source => copy source.name) {
    if pattern.parts.has(:placeholder(name)) and not @bound.has(name) {
      borrows.push(@borrow(name))
      @bound.push(name)
    }
  }

  for source in @retired {
    if pattern.parts.has(:placeholder(source.name)) {
      reason = "is captured in an alternative, on line {source.line}, and has no value outside it"
      fail Mistake { line, message: "\{{source.name}} {reason}" }
    }
  }

  first_new = @bound.size
  for part in pattern.parts {
    if part is :placeholder(name) { @bound.push_unique(name) }
  }

  new_names = copy @bound[first_new..]
  if pattern.has_wildcard() { @bound.push(wildcard_name(line)) }
  for name in new_names {
    @sources.push(Source { name, line, bound: @bound, path: @path })
  }

  Entered { borrows, captures: not new_names.is_empty(), outer_size }
}

fn Scope.keep_spelling(edit self, name: Str, spelling: Spelling) {
  if not @spellings.has(name) {
    for earlier, other in @spellings {
      if not is_slip(name, earlier) { continue }
      reason = "is too close to \{{earlier}} on line {other.line}"
      message = "\{{name}} {reason}, so spell them alike or further apart"
      fail Mistake { line: spelling.line, message }
    }
  }

  first = @spellings.get_or_insert(name, spelling)
  if first.has_stars == spelling.has_stars { return }

  how = if first.has_stars { "with" } else { "without" }
  message = "\{{name}} is written {how} ** on line {first.line}, and can't be written both ways"
  fail Mistake { line: spelling.line, message }
}

// Whether one placeholder's name is probably the other's, misspelled. Both are ASCII.
fn is_slip(a: Str, b: Str) -> Bool {
  max(a.size, b.size) >= 4 and is_within_one_edit(a, b) and without_digits(a) != without_digits(b)
}

fn without_digits(name: [u8]) -> List<u8> { name.filter(byte => not byte.is_digit()) }

// Case is ignored. This runs for each pair of placeholders, so it's quicker than typos.stet's way.
fn is_within_one_edit(a: [u8], b: [u8]) -> Bool {
  at = first_difference(a, b) else return (a.size - b.size).abs() <= 1
  a[at + 1..].equals_no_case_ascii(b[at + 1..])
    or a[at + 1..].equals_no_case_ascii(b[at..])
    or a[at..].equals_no_case_ascii(b[at + 1..])
    or (at + 2 <= min(a.size, b.size)
      and a[at..at + 2].equals_no_case_ascii([b[at + 1], b[at]])
      and a[at + 2..].equals_no_case_ascii(b[at + 2..]))
}

fn first_difference(a: [u8], b: [u8]) -> Size? {
  for at in 0..min(a.size, b.size) {
    if a[at].lower_ascii() != b[at].lower_ascii() { return at }
  }

  none
}

pub fn Scope.leave(edit self, entered: Entered) { @bound.truncate(entered.outer_size) }

// Like `enter`, for a `**/` or a `{dir**}/`.
pub fn Scope.enter_deep(edit self, line: Int, pattern: Pattern) -> Entered {
  if @path is not none {
    fail Mistake { line, message: "a line with ** can't be under another" }
  }

  @path = if pattern.parts is [:placeholder(name)] { copy name } else { wildcard_name(line) }
  @enter(line, pattern, has_stars: true)
}

// Returns the placeholder that the line bound.
pub fn Scope.leave_deep(edit self, entered: Entered) -> Text {
  @leave(entered)
  @path.take() else panic("a deep line was entered")
}

// Calls `read` with the position of each alternative. None of them sees what the others capture.
pub fn Scope.read_alternatives(edit self, count: Size, read: fn(Size, edit Scope) fails Mistake) {
  sources_size = @sources.size
  retired_size = @retired.size
  var private = List<Source>()
  for index in 0..count {
    read(index, edit self)
    private.append(@sources.split_off(sources_size))
    private.append(@retired.split_off(retired_size))
  }

  @retired.append(private)
}

// A line with a wildcard binds its entry's whole name to this hidden placeholder. That keeps what's
// captured in one such folder from making obligations in its neighbors.
pub fn wildcard_name(line: Int) -> Text { "*{line}" }
pub fn is_hidden(name: Str) -> Bool { name.starts_with("*") }

spec fn Scope.asks(self, ids: [Size], source: Source) -> Bool {
  any id in ids {
    @lookups.get(id) is some(lookup)
      and lookup.line == source.line
      and lookup.name == source.name
      and every key in source.bound { lookup.keys.has(key) == @bound.has(key) }
  }
}

// A value has to come from the line that captures it. It also has to go with the other values in
// the match, as a service does with its team, so their lines are asked too if they know of it.
fn Scope.borrow(edit self, name: Str) -> Borrow {
  // The capturing line is only asked about its matches that agree with this one, on each
  // placeholder that both have. Under a mirror, one of those is the path.
  claim every source in old @sources {
    if source.name == name { @asks(result.lookups, source) }
  }

  var ids = List<Size>()
  for at, source in @sources {
    invariant every done in @sources[..at] {
      if done.name == name { @asks(ids, done) }
    }

    if source.name == name or (@bound.has(source.name) and source.bound.has(name)) {
      keys = source.bound.filter(key => @bound.has(key))

      // A mirror asks the first line about each folder that it comes to. It may never come to the
      // folder of another line's gap, so that one has to cover all of the mirror.
      is_by_path = source.path is some(own) and (keys.has(own) or source.name == own)
      path = if is_by_path { source.path } else { none }
      lookup = Lookup { line: source.line, name, keys, path }
      @lookups.push_unique(lookup)
      ids.push_unique(@lookups.find(lookup) else panic("it was just added"))
    }
  }

  Borrow { name, lookups: ids }
}
