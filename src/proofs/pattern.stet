// Why the search in pattern.stet finds a fit exactly when there is one.
part of pattern

spec fn piece(name: [u8], cuts: [Size], index: Int) -> [u8] { name[cuts[index]..cuts[index + 1]] }

// Whether part `index` can have the bytes from its cut up to `end`, given the pieces before it.
spec fn is_good_piece(parts: [Part], name: [u8], cuts: [Size], index: Int, end: Int) -> Bool {
  cuts[index] <= end <= name.size and name.is_boundary(end) and match parts[index] {
    :literal(text) => name[cuts[index]..end] == text.bytes
    :any_char => name[cuts[index]..end].char_count() == 1
    :any_run => true
    :placeholder(_) => cuts[index] < end and every earlier in 0..index {
      if parts[earlier] == parts[index] { piece(name, cuts, earlier) == name[cuts[index]..end] }
    }
  }
}

// Whether the cuts so far give each part a piece that it can stand for.
spec fn is_sound(parts: [Part], name: [u8], cuts: [Size]) -> Bool {
  1 <= cuts.size <= parts.size + 1
    and cuts[0] == 0
    and (every cut in cuts { cut <= name.size and name.is_boundary(cut) })
    and (every i in 0..cuts.size - 1 { cuts[i] <= cuts[i + 1] })
    and (every i in 0..cuts.size - 1 { is_good_piece(parts, name, cuts, i, cuts[i + 1]) })
}

spec fn is_whole(parts: [Part], name: [u8], cuts: [Size]) -> Bool {
  is_sound(parts, name, cuts) and cuts.size == parts.size + 1 and cuts[parts.size] == name.size
}

proof fn one_more_cut(parts: [Part], name: [u8], cuts: [Size], end: Size) {
  require is_sound(parts, name, cuts), cuts.size <= parts.size
  require is_good_piece(parts, name, cuts, cuts.size - 1, end)
  claim is_sound(parts, name, cuts + [end])

  spec more = cuts + [end]
  prove every i in 0..cuts.size - 1 { piece(name, more, i) == piece(name, cuts, i) }
}

proof fn counts_chars(bytes: [u8]) { claim bytes.count(starts_char) == bytes.char_count() }

spec fn appears(part: Part, values: [Binding], name: [u8]) -> Bool {
  match part {
    :literal(text) => name.contains(text.bytes)
    :placeholder(each) => value_in(values, each) is some(value) and name.contains(value.bytes)
    :any_char | :any_run => true
  }
}

// A name that fits contains each literal, and each placeholder's value.
pub proof fn pieces_appear(parts: [Part], values: [Binding], name: [u8], start: Int) {
  claim if spells(parts, values, name, start) {
    every part in parts { appears(part, values, name) }
  }

  if parts.size > 0 {
    prove every end in 0..=name.size {
      if stands_for(parts[0], values, name, start, end) and spells(parts[1..], values, name, end) {
        every part in parts { appears(part, values, name) }
      }
    } by {
      pieces_appear(parts[1..], values, name, end)
    }
  }
}

// Whether the values agree with the first `count` pieces, where a part that's still to come
// repeats one of them.
spec fn has_pieces(values: [Binding], parts: [Part], name: [u8], cuts: [Size], count: Int) -> Bool {
  every i in 0..count {
    if parts[i] is :placeholder(placeholder) and parts[cuts.size - 1..].has(parts[i]) {
      value_in(values, placeholder) is some(value) and value.bytes == piece(name, cuts, i)
    }
  }
}

spec fn has_repeats(values: [Binding], parts: [Part], repeats: [Repeat]) -> Bool {
  every each in repeats {
    parts.get(each.part) is some(:placeholder(placeholder))
      and value_in(values, placeholder) is some(value)
      and value.bytes == each.piece
  }
}

// Whether the rest of the name fits the rest of the parts, with these values.
spec fn finishes(parts: [Part], name: [u8], cuts: [Size], values: [Binding]) -> Bool {
  none_empty(values)
    and has_pieces(values, parts, name, cuts, cuts.size - 1)
    and spells(parts[cuts.size - 1..], values, name, cuts[cuts.size - 1])
}

spec fn is_stuck(parts: [Part], name: [u8], cuts: [Size]) -> Bool {
  every values: List<Binding> { not finishes(parts, name, cuts, values) }
}

spec fn is_dead(parts: [Part], name: [u8], state: SearchState) -> Bool {
  0 <= state.index <= parts.size and every values: List<Binding> {
    not (none_empty(values)
      and has_repeats(values, parts, state.repeats)
      and spells(parts[state.index..], values, name, state.start))
  }
}

spec fn leads_nowhere(parts: [Part], name: [u8], cuts: [Size], end: Size) -> Bool {
  not is_good_piece(parts, name, cuts, cuts.size - 1, end) or is_stuck(parts, name, cuts + [end])
}

// A cut that the values call for is one that the search tries, and they still finish from there.
proof fn next_cut(parts: [Part], name: Str, cuts: [Size], values: [Binding], end: Size) {
  require is_sound(parts, name.bytes, cuts), cuts.size <= parts.size
  require none_empty(values), has_pieces(values, parts, name.bytes, cuts, cuts.size - 1)
  require stands_for(parts[cuts.size - 1], values, name.bytes, cuts[cuts.size - 1], end)
  require spells(parts[cuts.size..], values, name.bytes, end)
  claim is_good_piece(parts, name.bytes, cuts, cuts.size - 1, end)
  claim finishes(parts, name.bytes, cuts + [end], values)
}

proof fn stuck_if_no_cut_helps(parts: [Part], name: Str, cuts: [Size]) {
  require is_sound(parts, name.bytes, cuts), cuts.size <= parts.size
  require every end in cuts[cuts.size - 1]..name.size + 1 {
    leads_nowhere(parts, name.bytes, cuts, end)
  }

  claim is_stuck(parts, name.bytes, cuts)

  spec index = cuts.size - 1
  prove every values: List<Binding> {
    if none_empty(values) and has_pieces(values, parts, name.bytes, cuts, index) {
      not spells(parts[index..], values, name.bytes, cuts[index])
    }
  } by {
    prove every end in 0..=name.size {
      if stands_for(parts[index], values, name.bytes, cuts[index], end) {
        not spells(parts[cuts.size..], values, name.bytes, end)
      }
    } by {
      if spells(parts[cuts.size..], values, name.bytes, end) {
        next_cut(parts, name, cuts, values, end)
      }
    }
  }
}

// Whether each placeholder among the first `count` parts has its piece as its value.
spec fn has_all_pieces(
  values: [Binding],
  parts: [Part],
  name: [u8],
  cuts: [Size],
  count: Int,
) -> Bool {
  every i in 0..count {
    if parts[i] is :placeholder(placeholder) {
      value_in(values, placeholder) is some(value) and value.bytes == piece(name, cuts, i)
    }
  }
}

proof fn cuts_spell(parts: [Part], name: [u8], cuts: [Size], values: [Binding], index: Int) {
  require is_whole(parts, name, cuts), has_all_pieces(values, parts, name, cuts, parts.size)
  require 0 <= index <= parts.size
  claim spells(parts[index..], values, name, cuts[index])
  decreases parts.size - index

  if index < parts.size { cuts_spell(parts, name, cuts, values, index + 1) }
}

proof fn same_front(front: [Part], a: [Part], b: [Part], values: [Binding]) {
  require is_alike(a, b, values)
  claim is_alike(front + a, front + b, values)

  if front.size > 0 {
    same_front(front[1..], a, b, values)
    prove (front + a)[1..] == front[1..] + a and (front + b)[1..] == front[1..] + b
  }
}

// Whether `after` fits the same names as `before` with `part` at its end, whatever follows.
spec fn is_as_if_pushed(before: [Part], part: Part, after: [Part]) -> Bool {
  every rest: List<Part> {
    every values: List<Binding> { is_alike(after + rest, before + [part] + rest, values) }
  }
}

proof fn two_literals(a: Text, b: Text, both: Text, rest: [Part], values: [Binding]) {
  require both.bytes == a.bytes + b.bytes
  claim is_alike([:literal(both)] + rest, [:literal(a)] + ([:literal(b)] + rest), values)

  prove every name: Text {
    every start in 0..=name.size {
      spells([:literal(both)] + rest, values, name.bytes, start)
        == spells([:literal(a)] + ([:literal(b)] + rest), values, name.bytes, start)
    }
  } by {
    literal_first(a, [:literal(b)] + rest, values, name.bytes, start)
  }
}

proof fn literal_first(text: Text, rest: [Part], values: [Binding], name: [u8], start: Int) {
  claim spells([:literal(text)] + rest, values, name, start)
    == (appears_at(name, text.bytes, start) and spells(rest, values, name, start + text.size))
}

proof fn literals_join(before: [Part], more: Text, after: [Part]) {
  require before.size == after.size > 0, before[..before.size - 1] == after[..after.size - 1]
  require before.last() is some(:literal(text))
    and after.last() is some(:literal(both))
    and both.bytes == text.bytes + more.bytes
  claim is_as_if_pushed(before, :literal(more), after)

  spec last = before.size - 1
  if before[last] is :literal(text) and after[last] is :literal(both) {
    prove every rest: List<Part> {
      every values: List<Binding> {
        is_alike(after + rest, before + [:literal(more)] + rest, values)
      }
    } by {
      spec joined = [after[last]] + rest
      spec apart = [before[last]] + ([:literal(more)] + rest)
      two_literals(text, more, both, rest, values)
      same_front(before[..last], joined, apart, values)
    }
  }
}

// Replacing a placeholder with its value makes no difference.
proof fn one_more_filled(
  parts: [Part],
  index: Int,
  known: [Binding],
  before: [Part],
  next: Part,
  after: [Part],
) {
  require 0 <= index < parts.size <= 1 << 48
  require next == parts[index]
    or (parts[index] is :placeholder(name)
      and next is :literal(text)
      and value_in(known, name) == text)
  require is_as_if_pushed(before, next, after)
  claim every values: List<Binding> {
    if keeps(values, known) {
      is_alike(after + parts[index + 1..], before + parts[index..], values)
    }
  }

  spec rest = parts[index + 1..]
  prove every values: List<Binding> {
    if keeps(values, known) { is_alike(after + rest, before + parts[index..], values) }
  } by {
    prove ([next] + rest)[1..] == rest and parts[index..][1..] == rest
    same_front(before, [next] + rest, parts[index..], values)
  }
}

// A fit only depends on the values of the pattern's own placeholders.
pub proof fn still_spells(parts: [Part], a: [Binding], b: [Binding], name: [u8], start: Int) {
  require every part in parts {
    if part is :placeholder(each) and value_in(a, each) is some(value) {
      value_in(b, each) == value
    }
  }

  claim if spells(parts, a, name, start) { spells(parts, b, name, start) }

  if parts.size > 0 {
    prove every end in 0..=name.size {
      if spells(parts[1..], a, name, end) { spells(parts[1..], b, name, end) }
    } by {
      still_spells(parts[1..], a, b, name, end)
    }
  }
}
