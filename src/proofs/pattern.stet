// Why the search in pattern.stet finds a fit exactly when there is one.
part of pattern

spec fn piece(name: [u8], cuts: [Size], index: Int) -> [u8] { name[cuts[index]..cuts[index + 1]] }

// Whether part `index` can have the bytes from its cut up to `end`, given the pieces before it.
spec fn is_good_piece(parts: [Part], name: [u8], cuts: [Size], index: Int, end: Int) -> Bool {
  cuts[index] <= end <= name.size and name.is_boundary(end) and match parts[index] {
    :literal(text) => name[cuts[index]..end] == text.bytes
    :any_char => name[cuts[index]..end].char_count() == 1
    :any_run => true
    :placeholder(_) => cuts[index] < end and every earlier in 0..index {
      if parts[earlier] == parts[index] { piece(name, cuts, earlier) == name[cuts[index]..end] }
    }
  }
}

// Whether the cuts so far give each part a piece that it can stand for.
spec fn is_sound(parts: [Part], name: [u8], cuts: [Size]) -> Bool {
  1 <= cuts.size <= parts.size + 1
    and cuts[0] == 0
    and (every cut in cuts { cut <= name.size and name.is_boundary(cut) })
    and (every i in 0..cuts.size - 1 { cuts[i] <= cuts[i + 1] })
    and (every i in 0..cuts.size - 1 { is_good_piece(parts, name, cuts, i, cuts[i + 1]) })
}

spec fn is_whole(parts: [Part], name: [u8], cuts: [Size]) -> Bool {
  is_sound(parts, name, cuts) and cuts.size == parts.size + 1 and cuts[parts.size] == name.size
}

proof fn one_more_cut(parts: [Part], name: [u8], cuts: [Size], end: Size) {
  require is_sound(parts, name, cuts), cuts.size <= parts.size
  require is_good_piece(parts, name, cuts, cuts.size - 1, end)
  claim is_sound(parts, name, cuts + [end])

  spec more = cuts + [end]
  prove every i in 0..cuts.size - 1 { piece(name, more, i) == piece(name, cuts, i) }
  prove every i in 0..cuts.size { is_good_piece(parts, name, more, i, more[i + 1]) } by {
    prove is_good_piece(parts, name, cuts, i, more[i + 1])
  }
}

proof fn counts_chars(bytes: [u8]) { claim bytes.count(starts_char) == bytes.char_count() }

proof fn literals_appear(parts: [Part], values: [Binding], name: [u8], start: Int) {
  claim if spells(parts, values, name, start) {
    every part in parts {
      if part is :literal(text) { name.contains(text.bytes) }
    }
  }

  if parts.size > 0 {
    prove every end in 0..=name.size {
      if stands_for(parts[0], values, name, start, end) and spells(parts[1..], values, name, end) {
        every part in parts {
          if part is :literal(text) { name.contains(text.bytes) }
        }
      }
    } by {
      literals_appear(parts[1..], values, name, end)
      prove if parts[0] is :literal(text) { appears_at(name, text.bytes, start) }
    }
  }
}

// Whether the values agree with the first `count` pieces, where a part that's still to come
// repeats one of them.
spec fn has_pieces(values: [Binding], parts: [Part], name: [u8], cuts: [Size], count: Int) -> Bool {
  every i in 0..count {
    if parts[i] is :placeholder(placeholder) and parts[cuts.size - 1..].has(parts[i]) {
      value_in(values, placeholder) is some(value) and value.bytes == piece(name, cuts, i)
    }
  }
}

spec fn has_repeats(values: [Binding], repeats: [Repeat]) -> Bool {
  every each in repeats {
    value_in(values, each.placeholder) is some(value) and value.bytes == each.piece
  }
}

// Whether the rest of the name fits the rest of the parts, with these values.
spec fn finishes(parts: [Part], name: [u8], cuts: [Size], values: [Binding]) -> Bool {
  none_empty(values)
    and has_pieces(values, parts, name, cuts, cuts.size - 1)
    and spells(parts[cuts.size - 1..], values, name, cuts[cuts.size - 1])
}

spec fn is_stuck(parts: [Part], name: [u8], cuts: [Size]) -> Bool {
  every values: List<Binding> { not finishes(parts, name, cuts, values) }
}

spec fn is_dead(parts: [Part], name: [u8], state: SearchState) -> Bool {
  0 <= state.index <= parts.size and every values: List<Binding> {
    not (none_empty(values)
      and has_repeats(values, state.repeats)
      and spells(parts[state.index..], values, name, state.start))
  }
}

spec fn leads_nowhere(parts: [Part], name: [u8], cuts: [Size], end: Size) -> Bool {
  not is_good_piece(parts, name, cuts, cuts.size - 1, end) or is_stuck(parts, name, cuts + [end])
}

// A cut that the values call for is one that the search tries, and they still finish from there.
proof fn next_cut(parts: [Part], name: Str, cuts: [Size], values: [Binding], end: Size) {
  require is_sound(parts, name.bytes, cuts), cuts.size <= parts.size
  require none_empty(values), has_pieces(values, parts, name.bytes, cuts, cuts.size - 1)
  require stands_for(parts[cuts.size - 1], values, name.bytes, cuts[cuts.size - 1], end)
  require spells(parts[cuts.size..], values, name.bytes, end)
  claim is_good_piece(parts, name.bytes, cuts, cuts.size - 1, end)
  claim finishes(parts, name.bytes, cuts + [end], values)

  spec index = cuts.size - 1
  if parts[index] is :literal(text) { utf8_match(name.bytes, text.bytes, cuts[index]) }
  if parts[index] is :placeholder(placeholder) and value_in(values, placeholder) is some(value) {
    utf8_match(name.bytes, value.bytes, cuts[index])
    prove parts[index..].has(parts[index])
  }

  prove every i in 0..index {
    piece(name.bytes, cuts + [end], i) == piece(name.bytes, cuts, i)
  }

  prove every i in 0..index {
    if parts[index + 1..].has(parts[i]) { parts[index..].has(parts[i]) }
  }
}

proof fn stuck_if_no_cut_helps(parts: [Part], name: Str, cuts: [Size]) {
  require is_sound(parts, name.bytes, cuts), cuts.size <= parts.size
  require every end in cuts[cuts.size - 1]..name.size + 1 {
    leads_nowhere(parts, name.bytes, cuts, end)
  }

  claim is_stuck(parts, name.bytes, cuts)

  spec index = cuts.size - 1
  prove parts[index..][1..] == parts[cuts.size..]
  prove every values: List<Binding> {
    if none_empty(values) and has_pieces(values, parts, name.bytes, cuts, index) {
      not spells(parts[index..], values, name.bytes, cuts[index])
    }
  } by {
    prove every end in 0..=name.size {
      if stands_for(parts[index], values, name.bytes, cuts[index], end) {
        not spells(parts[cuts.size..], values, name.bytes, end)
      }
    } by {
      if spells(parts[cuts.size..], values, name.bytes, end) {
        next_cut(parts, name, cuts, values, end)
        prove leads_nowhere(parts, name.bytes, cuts, end)
      }
    }
  }
}

// A literal has just one cut to try.
proof fn stuck_at_literal(parts: [Part], name: Str, cuts: [Size], text: Str) {
  require is_sound(parts, name.bytes, cuts), cuts.size <= parts.size
  require parts[cuts.size - 1] is :literal(own) and own == text

  spec end = cuts[cuts.size - 1] + text.size
  claim if end > name.size or leads_nowhere(parts, name.bytes, cuts, end) {
    is_stuck(parts, name.bytes, cuts)
  }

  if end > name.size or leads_nowhere(parts, name.bytes, cuts, end) {
    stuck_if_no_cut_helps(parts, name, cuts)
  }
}
