// The terms in contest.stet's claims.
part of contest

spec fn fits_with(pattern: Pattern, bindings: [Binding], name: Str) -> Bool {
  any values: List<Binding> {
    none_empty(values) and keeps(values, bindings) and spells(pattern.parts, values, name.bytes, 0)
  }
}

// Whether `rival` is `bindings` and then a captured value for each borrow, and the name has those
// values and fits with them.
spec fn is_rival(
  pattern: Pattern,
  captures: Captures,
  borrows: [Borrow],
  bindings: [Binding],
  rival: [Binding],
  name: Str,
) -> Bool {
  borrow = borrows.first() else return rival == bindings and fits_with(pattern, bindings, name)
  value = rival.get(bindings.size)?.value else return false
  next = bindings + [Binding { name: borrow.name, value }]
  captures.offers(borrow, bindings, value)
    and name.bytes.contains(value.bytes)
    and is_rival(pattern, captures, borrows[1..], next, rival, name)
}

spec fn Contest.reaches(self, entry: Size, least: Int) -> Bool {
  @known.get(entry) is some(longest) and longest >= least
}

spec fn Contest.keeps_lengths(self, earlier: Contest) -> Bool {
  every entry, longest in earlier.known { @reaches(entry, longest) }
}

// Whether each rival for one of these entries has been measured.
spec fn Contest.has_rivals(
  self,
  folder: Folder,
  pattern: Pattern,
  captures: Captures,
  borrows: [Borrow],
  bindings: [Binding],
  among: [Size],
) -> Bool {
  every entry in among {
    every rival: List<Binding> {
      if entry < folder.entries.size
          and is_rival(pattern, captures, borrows, bindings, rival, folder.entries[entry].name) {
        @reaches(entry, length(rival))
      }
    }
  }
}
