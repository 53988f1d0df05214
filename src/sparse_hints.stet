// Finds a near miss among the names of a sparse line, which are too many to list.
part of near_misses

// The captured values that searches have needed. It's for the whole walk, since a line under `**/`
// has the same ones in every folder.
pub type Glossary {
  ids: Map<Query, Size> = Map(),
  // by id, each in the order of `rank`
  values: List<List<Candidate>> = [],
  filed: List<typos.ValueTrie> = [],  // by id
}

data Candidate { text: Text, position: Size }

pub fn Glossary.new() -> Glossary { Glossary {} }

// Returns the id of a borrow's values, and adds them if they're new.
fn Glossary.id_of(edit self, captures: Captures, borrow: Borrow, bindings: [Binding]) -> Size {
  id = copy @ids.get_or_insert(captures.query(borrow, bindings), @values.size)
  if id == @values.size {
    var values = List<Candidate>()
    for position, text in captures.possible_values(borrow, bindings) {
      values.push(Candidate { text, position })
    }

    values.sort_by_int(value => -length_of(value.text))
    @filed.push(typos.ValueTrie.of(values.map(value => copy value.text)))
    @values.push(values)
  }

  id
}

// One suspect's search of one line.
data Hunt { suspect: read Suspect, edits: Size, line: read SparseLine, captures: read Captures }

// Gives `borrows` the values that make `open` a near miss, and have the lowest `rank`.
fn Hunt.best(self, open: Obligation, borrows: [Borrow], edit glossary: Glossary) -> Obligation? {
  claim if result is some(wanted) { @suspect.could_fill(wanted) }

  [borrow, ..] = borrows else return if @is_near_miss(open) { open } else { none }

  var found = List<(Size, Obligation)>()
  for value in @candidates(open, borrows, edit glossary) {
    invariant every each in found { @suspect.could_fill(each.1) }

    if @best(with_value(open, borrow, value), borrows[1..], edit glossary) is some(wanted) {
      found.push((value.position, wanted))
    }
  }

  found.min_by(((position, wanted)) => rank(wanted, position))?.1
}

// Returns the values of the first borrow that could lead to the best hint.
fn Hunt.candidates(
  self,
  open: Obligation,
  borrows: [Borrow],
  edit glossary: Glossary,
) -> List<Candidate> {
  if open.kind is some(kind) and kind != @suspect.entry.kind { return [] }

  borrow = borrows[0]
  slots = Map.of(borrows, each => (copy each.name, glossary.id_of(@captures, each, open.bindings)))
  name = @suspect.entry.name
  close = typos.values_within(open.pattern, borrow.name, slots, edit glossary.filed, name, @edits)
  values = glossary.values[slots[borrow.name]]
  if borrows.size > 1 {
    return Set.of(close.flat_map(group => copy group)).map(id => copy values[id])
  }

  // A group's names are equally long, so they're all too short for this many edits if one is.
  allowed = close.into_filtered(group => {
    @edits <= typos.allowed_edits(with_value(open, borrow, values[group[0]]).pattern)
  })

  id = first_of(allowed, each => @is_near_miss(with_value(open, borrow, values[each])))
    else return []
  [copy values[id]]
}

fn with_value(open: Obligation, borrow: Borrow, value: Candidate) -> Obligation {
  binding = Binding { name: borrow.name, value: value.text }
  Obligation { ..open, pattern: open.pattern.fill([binding]), bindings: open.bindings + [binding] }
}

// Whether one of the line's names has room, and the suspect is a near miss for it.
fn Hunt.is_near_miss(self, wanted: Obligation) -> Bool {
  @line.has_room_for(wanted)
    and @suspect.could_fill(wanted)
    and typos.is_close(wanted.pattern, @suspect.entry.name, @edits)
}
