// Remembers the values that placeholders took, for the later lines that use them.
import ./layout { Borrow, Lookup }
import ./pattern { Binding, value_of }

pub type Captures {
  indexes: List<Index>,         // one for each of the layout's lookups
  feeds: Map<Int, List<Size>>,  // the indexes that each line's matches go into
}

// What one Lookup has seen, by the values of its keys.
data Index {
  lookup: Lookup,
  values: Map<List<Text>, Set<Text>> = Map(),
  // More values may exist for any key that starts with one of these.
  gaps: Set<List<Text>> = Set(),
}

pub fn Captures.new(lookups: [Lookup]) -> Captures {
  var feeds = Map<Int, List<Size>>()
  for id, lookup in lookups { feeds.get_or_insert(lookup.line, []).push(id) }
  Captures { indexes: lookups.map(lookup => Index { lookup }), feeds }
}

// Returns the keys' values, as far as they have any.
fn Index.key(self, bindings: [Binding]) -> List<Text> {
  var key = List<Text>()
  for name in @lookup.keys { key.push(value_of(bindings, name) else break) }
  key
}

// Records one match of a line.
pub fn Captures.record(edit self, line: Int, bindings: [Binding]) {
  feeds = @feeds.get(line) else return
  for id in feeds {
    edit index = @indexes[id]
    value = value_of(bindings, index.lookup.name) else panic("a line binds what it's asked for")
    key = index.key(bindings)
    index.values.get_or_insert(key, Set()).add(value)
  }
}

// Records that a line may have matches that couldn't be seen, and which begin with `bindings`.
pub fn Captures.record_gap(edit self, line: Int, bindings: [Binding]) {
  feeds = @feeds.get(line) else return
  for id in feeds {
    key = @indexes[id].key(bindings)
    @indexes[id].gaps.add(key)
  }
}

// Returns the values that were captured together with those in `bindings`.
pub fn Captures.values(self, borrow: Borrow, bindings: [Binding]) -> List<Text> {
  var sets = List<read Set<Text>>()
  for id in borrow.lookups {
    sets.push(@indexes[id].values.get(@indexes[id].key(bindings)) else return [])
  }

  smallest = sets.min_by(set => set.size) else panic("a borrowed placeholder was captured")
  smallest.keys().filter(value => sets.all(set => set.has(value)))
}

// Whether `values` might have returned more, if all of the tree could be read.
pub fn Captures.has_gap(self, borrow: Borrow, bindings: [Binding]) -> Bool {
  for id in borrow.lookups {
    key = @indexes[id].key(bindings)
    for size in 0..=key.size {
      if @indexes[id].gaps.has(key[..size]) { return true }
    }
  }

  false
}
