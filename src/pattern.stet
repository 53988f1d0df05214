// Patterns for one name, such as `test_{module}.py`, and the values that their placeholders take.

pub type Part =
  | literal(Text)
  | any_char           // ?
  | any_run            // *, which may be empty
  | placeholder(Text)  // {name}, which is never empty

pub data Pattern { parts: List<Part> = [] }
pub data Binding { name: Text, value: Text }

pub fn value_of(bindings: [Binding], name: Str) -> Str? {
  binding = try bindings.first_where(each => each.name == name)
  binding.value
}

// Joins neighboring literals, so that a pattern for a single name has a single part.
pub fn Pattern.add(edit self, take part: Part) {
  if part is :literal(more) and edit @parts.last() is some(:literal(text)) {
    text.add(more)
  } else {
    @parts.push(part)
  }
}

// Puts in the values that are known. A value is plain text, even if it has a `*` in it.
pub fn Pattern.fill(self, bindings: [Binding]) -> Pattern {
  var filled = Pattern {}
  for part in @parts {
    if part is :placeholder(name) and value_of(bindings, name) is some(value) {
      filled.add(:literal(value))
    } else {
      filled.add(part)
    }
  }

  filled
}

pub fn Pattern.has_wildcard(self) -> Bool { @parts.any(part => part is :any_char | :any_run) }

pub fn Pattern.has_placeholder(self) -> Bool { @parts.any(part => part is :placeholder(_)) }

// Returns the only name that fits, or none if the pattern leaves something open.
pub fn Pattern.exact_name(self) -> Str? {
  [:literal(name)] = @parts else return none
  name
}

pub fn Pattern.text(self) -> Text {
  pieces = @parts.map(part => match part {
    :literal(text) => copy text
    :any_char => "?"
    :any_run => "*"
    :placeholder(name) => "\{{name}}"
  })

  pieces.join("")
}

// Returns the placeholders' values if `name` fits. Where it fits in several ways, the earlier parts
// take as little as they can.
pub fn Pattern.capture(self, name: Str) -> List<Binding>? {
  cuts = try split(@parts, name.bytes)
  var bindings = List<Binding>()
  for index, part in @parts {
    if part is :placeholder(placeholder) and value_of(bindings, placeholder) is none {
      bindings.push(Binding { name: placeholder, value: name[cuts[index]..cuts[index + 1]] })
    }
  }

  bindings
}

pub fn Pattern.fits(self, name: Str) -> Bool { split(@parts, name.bytes) is not none }

spec fn piece(name: [u8], cuts: [Size], index: Int) -> [u8] { name[cuts[index]..cuts[index + 1]] }

// Whether the cuts so far give each part a piece that it can stand for.
spec fn is_sound(parts: [Part], name: [u8], cuts: [Size]) -> Bool {
  1 <= cuts.size <= parts.size + 1
    and cuts[0] == 0
    and (every cut in cuts { cut <= name.size })
    and (every i in 0..cuts.size - 1 { cuts[i] <= cuts[i + 1] })
    and (every i in 0..cuts.size - 1 {
      if parts[i] is :literal(text) { piece(name, cuts, i) == text.bytes }
    })
    and (every i in 0..cuts.size - 1 {
      every earlier in 0..i {
        if parts[i] is :placeholder(_) and parts[earlier] == parts[i] {
          piece(name, cuts, earlier) == piece(name, cuts, i)
        }
      }
    })
}

spec fn is_whole(parts: [Part], name: [u8], cuts: [Size]) -> Bool {
  is_sound(parts, name, cuts) and cuts.size == parts.size + 1 and cuts[parts.size] == name.size
}

proof fn one_more_cut(parts: [Part], name: [u8], cuts: [Size], end: Size) {
  require is_sound(parts, name, cuts), cuts.size <= parts.size
  require cuts[cuts.size - 1] <= end <= name.size
  require if parts[cuts.size - 1] is :literal(text) { name[cuts[cuts.size - 1]..end] == text.bytes }
  require if parts[cuts.size - 1] is :placeholder(_) {
    every earlier in 0..cuts.size - 1 {
      if parts[earlier] == parts[cuts.size - 1] {
        piece(name, cuts, earlier) == name[cuts[cuts.size - 1]..end]
      }
    }
  }

  claim is_sound(parts, name, cuts + [end])
}

// Cuts `name` into a piece for each part. Part i has the bytes from result[i] to result[i + 1].
fn split(parts: [Part], name: [u8]) -> List<Size>? {
  claim if result is some(cuts) { is_whole(parts, name, cuts) }

  // Most names that don't fit are turned away here, before any search.
  for part in parts {
    if part is :literal(text) and not name.contains(text) { return none }
  }

  var cuts: List<Size> = [0], dead_ends = Set<SearchState>()
  if split_rest(parts, name, edit cuts, edit dead_ends) { cuts } else { none }
}

// All that the rest of a search depends on. `repeats` has the pieces that later parts must repeat.
data SearchState { index: Int, start: Int, repeats: List<List<u8>> }

fn search_state(parts: [Part], name: [u8], cuts: [Size]) -> SearchState {
  index = cuts.size - 1
  var repeats = List<List<u8>>()
  for earlier in 0..index {
    if parts[earlier] is :placeholder(_) and parts[index..].has(parts[earlier]) {
      repeats.push(name[cuts[earlier]..cuts[earlier + 1]])
    }
  }

  SearchState { index, start: cuts[index], repeats }
}

// Adds the cuts for the remaining parts, if they can fit. Without `dead_ends`, a pattern with many
// stars would take exponential time.
fn split_rest(
  parts: [Part],
  name: [u8],
  edit cuts: List<Size>,
  edit dead_ends: Set<SearchState>,
) -> Bool {
  proved require is_sound(parts, name, cuts)
  claim if result { is_whole(parts, name, cuts) } else { cuts == old cuts }

  index = cuts.size - 1
  start = cuts[index]
  if index == parts.size { return start == name.size }

  if parts[index] is :literal(text) {
    if not name[start..].starts_with(text) { return false }
    proof one_more_cut(parts, name, cuts, start + text.size)
    cuts.push(start + text.size)
    if split_rest(parts, name, edit cuts, edit dead_ends) { return true }
    _ = cuts.pop()
    return false
  }

  state = search_state(parts, name, cuts)
  if dead_ends.has(state) { return false }

  for end in start..name.size + 1 {
    invariant cuts == old cuts

    if not can_take(parts, name, cuts, end) { continue }
    proof one_more_cut(parts, name, cuts, end)
    cuts.push(end)
    if split_rest(parts, name, edit cuts, edit dead_ends) { return true }
    _ = cuts.pop()
  }

  dead_ends.add(state)
  false
}

fn starts_char(byte: u8) -> Bool { not (0x80 <= byte < 0xc0) }

// Whether the next part can have the bytes from the last cut up to `end`.
fn can_take(parts: [Part], name: [u8], cuts: [Size], end: Size) -> Bool {
  claim if result and parts[cuts.size - 1] is :placeholder(_) {
    every earlier in 0..cuts.size - 1 {
      if parts[earlier] == parts[cuts.size - 1] {
        piece(name, cuts, earlier) == name[cuts[cuts.size - 1]..end]
      }
    }
  }

  if end < name.size and not starts_char(name[end]) { return false }

  index = cuts.size - 1
  taken = name[cuts[index]..end]
  match parts[index] {
    :literal(text) => taken == text.bytes
    :any_char => taken.count(starts_char) == 1
    :any_run => true
    :placeholder(_) => {
      for earlier in 0..index {
        if parts[earlier] == parts[index] and name[cuts[earlier]..cuts[earlier + 1]] != taken {
          return false
        }
      }

      not taken.is_empty()
    }
  }
}
