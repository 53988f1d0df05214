// Patterns for one name, such as `test_{module}.py`, and the values that their placeholders take.
part proofs/pattern

import system

pub type Part =
  | literal(Text)
  | any_char           // ?
  | any_run            // *, which may be empty
  | placeholder(Text)  // {name}, which is never empty

pub data Pattern { parts: List<Part> = [] }
pub data Binding { name: Text, value: Text }

// A placeholder's value is the first that it was given.
pub spec fn value_in(values: [Binding], placeholder: Str) -> Text? {
  values.first_where(each => each.name == placeholder)?.value
}

pub spec fn none_empty(values: [Binding]) -> Bool {
  every each in values { each.value != "" }
}

// Whether `part` can stand for the bytes of `name` from `start` to `end`.
pub spec fn stands_for(part: Part, values: [Binding], name: [u8], start: Int, end: Int) -> Bool {
  0 <= start <= end <= name.size and match part {
    :literal(text) => name[start..end] == text.bytes
    :any_char => name.is_boundary(end) and name[start..end].char_count() == 1
    :any_run => name.is_boundary(end)
    :placeholder(placeholder) =>
      value_in(values, placeholder) is some(value) and name[start..end] == value.bytes
  }
}

// What it means to fit: the name, from `start` on, is the parts one after another, with each
// placeholder replaced by its one value.
pub spec fn spells(parts: [Part], values: [Binding], name: [u8], start: Int) -> Bool {
  if parts.size == 0 { return start == name.size }
  any end in 0..=name.size {
    stands_for(parts[0], values, name, start, end) and spells(parts[1..], values, name, end)
  }
}

// Whether each placeholder that `known` gives a value has the same one in `values`.
pub spec fn keeps(values: [Binding], known: [Binding]) -> Bool {
  every each in known { value_in(values, each.name) == value_in(known, each.name) }
}

// Whether just the same names fit both, given these values.
pub spec fn is_alike(a: [Part], b: [Part], values: [Binding]) -> Bool {
  every name: Text {
    every start in 0..=name.size {
      spells(a, values, name.bytes, start) == spells(b, values, name.bytes, start)
    }
  }
}

pub fn value_of(bindings: [Binding], name: Str) -> Str? {
  claim result == value_in(bindings, name)

  binding = try bindings.first_where(each => each.name == name)
  binding.value
}

// A value's length in bytes on disk. Its `size` would count 4 for each byte that isn't UTF-8.
pub fn length_of(value: Str) -> Size { system.raw_name_bytes(value).size }

// Joins neighboring literals, so that a pattern for a single name has a single part.
pub fn Pattern.add(edit self, take part: Part) {
  claim is_as_if_pushed(old @parts, old part, @parts)
  claim every each in @parts {
    each is :literal(_) or each == old part or (old @parts).has(each)
  }

  if part is :literal(more) and edit @parts.last() is some(:literal(text)) {
    text.add(more)
    proof literals_join(old @parts, more, @parts)
  } else {
    @parts.push(part)
  }
}

// Whether this is `pattern` with the known values put in, and just its other placeholders left.
pub spec fn Pattern.is_filled_from(self, pattern: Pattern, known: [Binding]) -> Bool {
  (every values: List<Binding> {
    if keeps(values, known) { is_alike(@parts, pattern.parts, values) }
  })
    and every part in @parts {
      if part is :placeholder(name) { pattern.parts.has(part) and value_in(known, name) is none }
    }
}

// Puts in the values that are known. A value is plain text, even if it has a `*` in it.
pub fn Pattern.fill(self, bindings: [Binding]) -> Pattern {
  claim result.is_filled_from(self, bindings)

  var filled = Pattern {}
  for index, part in @parts {
    invariant every values: List<Binding> {
      if keeps(values, bindings) { is_alike(filled.parts + @parts[index..], @parts, values) }
    }

    spec before = filled.parts
    next: Part = if part is :placeholder(name) and value_of(bindings, name) is some(value) {
      :literal(value)
    } else {
      part
    }

    filled.add(next)
    proof one_more_filled(@parts, index, bindings, before, next, filled.parts)
  }

  filled
}

pub fn Pattern.has_wildcard(self) -> Bool { @parts.any(part => part is :any_char | :any_run) }

pub fn Pattern.has_placeholder(self) -> Bool { @parts.any(part => part is :placeholder(_)) }

// Returns the only name that fits, or none if the pattern leaves something open.
pub fn Pattern.exact_name(self) -> Str? {
  [:literal(name)] = @parts else return none
  name
}

pub fn Pattern.text(self) -> Text {
  pieces = @parts.map(part => match part {
    :literal(text) => copy text
    :any_char => "?"
    :any_run => "*"
    :placeholder(name) => "\{{name}}"
  })

  pieces.join("")
}

// Returns the placeholders' values if `name` fits. Where it fits in several ways, the earlier parts
// take as little as they can.
pub fn Pattern.capture(self, name: Str) -> List<Binding>? {
  claim (result is not none) == @fits(name)
  claim if result is some(values) { none_empty(values) and spells(@parts, values, name.bytes, 0) }
  claim if result is some(values) {
    every each in values { @parts.has(:placeholder(each.name)) }
  }

  cuts = try split(@parts, name)
  var bindings = List<Binding>()
  for index, part in @parts {
    invariant every each in bindings { @parts[..index].has(:placeholder(each.name)) }
    invariant has_all_pieces(bindings, @parts, name.bytes, cuts, index)

    prove is_good_piece(@parts, name.bytes, cuts, index, cuts[index + 1])
    if part is :placeholder(placeholder) and value_of(bindings, placeholder) is none {
      bindings.push(Binding { name: placeholder, value: name[cuts[index]..cuts[index + 1]] })
    }
  }

  proof cuts_spell(@parts, name.bytes, cuts, bindings, 0)
  bindings
}

pub fn Pattern.fits(self, name: Str) -> Bool {
  claim every values: List<Binding> {
    if none_empty(values) and spells(@parts, values, name.bytes, 0) { result }
  }

  split(@parts, name) is not none
}

// Returns the greatest total length that these placeholders' values can have, if `name` fits.
pub fn Pattern.longest_values(self, placeholders: [Text], name: Str) -> Int? {
  var cuts: List<Size> = [0], answers = Map<SearchState, Int?>()
  longest_in_rest(@parts, placeholders, name, edit cuts, edit answers)
}

// Cuts `name` into a piece for each part. Part i has the bytes from result[i] to result[i + 1].
fn split(parts: [Part], name: Str) -> List<Size>? {
  claim if result is some(cuts) { is_whole(parts, name.bytes, cuts) }
  claim every values: List<Binding> {
    if none_empty(values) and spells(parts, values, name.bytes, 0) { result is not none }
  }

  // Most names that don't fit are turned away here, before any search.
  for part in parts {
    if part is :literal(text) and not name.contains(text) {
      prove every values: List<Binding> { not spells(parts, values, name.bytes, 0) } by {
        pieces_appear(parts, values, name.bytes, 0)
      }

      return none
    }
  }

  var cuts: List<Size> = [0], dead_ends = Set<SearchState>()

  if split_rest(parts, name, edit cuts, edit dead_ends) { cuts } else { none }
}

// All that the rest of a search depends on. `repeats` has the pieces that later parts must repeat.
data SearchState { index: Int, start: Int, repeats: List<Repeat> }
data Repeat { part: Size, piece: List<u8> }

fn search_state(parts: [Part], name: [u8], cuts: [Size]) -> SearchState {
  proved require is_sound(parts, name, cuts)
  claim result.index == cuts.size - 1 and result.start == cuts[cuts.size - 1]
  claim every values: List<Binding> {
    has_repeats(values, parts, result.repeats)
      == has_pieces(values, parts, name, cuts, cuts.size - 1)
  }

  index = cuts.size - 1
  var repeats = List<Repeat>()
  for earlier in 0..index {
    invariant every values: List<Binding> {
      has_repeats(values, parts, repeats) == has_pieces(values, parts, name, cuts, earlier)
    }

    if parts[earlier] is :placeholder(_) and parts[index..].has(parts[earlier]) {
      repeats.push(Repeat { part: earlier, piece: name[cuts[earlier]..cuts[earlier + 1]] })
    }
  }

  SearchState { index, start: cuts[index], repeats }
}

// Adds the cuts for the remaining parts, if they can fit. Without `dead_ends`, a pattern with many
// stars would take exponential time.
fn split_rest(
  parts: [Part],
  name: Str,
  edit cuts: List<Size>,
  edit dead_ends: Set<SearchState>,
) -> Bool {
  proved require is_sound(parts, name.bytes, cuts)
  proved require every state in dead_ends { is_dead(parts, name.bytes, state) }
  claim if result { is_whole(parts, name.bytes, cuts) } else { cuts == old cuts }
  claim result or is_stuck(parts, name.bytes, old cuts)
  claim every state in dead_ends { is_dead(parts, name.bytes, state) }

  index = cuts.size - 1
  start = cuts[index]
  if index == parts.size { return start == name.size }

  if parts[index] is :literal(text) {
    if not name.bytes[start..].starts_with(text) { return false }
    proof one_more_cut(parts, name.bytes, cuts, start + text.size)
    cuts.push(start + text.size)
    if split_rest(parts, name, edit cuts, edit dead_ends) { return true }
    _ = cuts.pop()
    return false
  }

  state = search_state(parts, name.bytes, cuts)

  // This is why a dead end can be remembered by its state alone.
  prove is_dead(parts, name.bytes, state) == is_stuck(parts, name.bytes, cuts)
  if dead_ends.has(state) { return false }

  for end in start..name.size + 1 {
    invariant cuts == old cuts
    invariant every tried in start..end { leads_nowhere(parts, name.bytes, old cuts, tried) }

    if not can_take(parts, name.bytes, cuts, end) { continue }
    cuts.push(end)
    if split_rest(parts, name, edit cuts, edit dead_ends) { return true }
    _ = cuts.pop()
  }

  proof stuck_if_no_cut_helps(parts, name, cuts)
  dead_ends.add(state)
  false
}

// Like `split_rest`, but tries every way for the remaining parts to fit.
fn longest_in_rest(
  parts: [Part],
  placeholders: [Text],
  name: Str,
  edit cuts: List<Size>,
  edit answers: Map<SearchState, Int?>,
) -> Int? {
  proved require is_sound(parts, name.bytes, cuts)
  claim cuts == old cuts

  index = cuts.size - 1
  start = cuts[index]
  if index == parts.size {
    return if start == name.size { 0 } else { none }
  }

  state = search_state(parts, name.bytes, cuts)
  if answers.get(state) is some(answer) { return answer }

  // A placeholder that's written twice still has one value.
  is_counted = parts[index] is :placeholder(placeholder)
    and placeholders.has(placeholder)
    and not parts[..index].has(parts[index])

  var lengths = List<Int>()
  for end in start..name.size + 1 {
    invariant cuts == old cuts

    if not can_take(parts, name.bytes, cuts, end) { continue }
    cuts.push(end)
    if longest_in_rest(parts, placeholders, name, edit cuts, edit answers) is some(rest) {
      lengths.push(rest + if is_counted { length_of(name[start..end]) } else { 0 })
    }

    _ = cuts.pop()
  }

  longest = lengths.max()
  answers[state] = longest
  longest
}

fn starts_char(byte: u8) -> Bool { not (0x80 <= byte < 0xc0) }

// Whether the next part can have the bytes from the last cut up to `end`.
fn can_take(parts: [Part], name: [u8], cuts: [Size], end: Size) -> Bool {
  proved require is_sound(parts, name, cuts), cuts.size <= parts.size
  claim result == is_good_piece(parts, name, cuts, cuts.size - 1, end)

  if end < name.size and not starts_char(name[end]) { return false }

  index = cuts.size - 1
  taken = name[cuts[index]..end]
  proof counts_chars(taken)
  match parts[index] {
    :literal(text) => taken == text.bytes
    :any_char => taken.count(starts_char) == 1
    :any_run => true
    :placeholder(_) => {
      for earlier in 0..index {
        if parts[earlier] == parts[index] and name[cuts[earlier]..cuts[earlier + 1]] != taken {
          return false
        }
      }

      not taken.is_empty()
    }
  }
}
