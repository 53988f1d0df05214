// Remembers the values that placeholders took, for the later lines that use them.
import ./folder { Folder }
import ./layout { Borrow, Lookup }
import ./pattern { Binding, value_in, value_of }
import ./subtrees { Subtrees, is_within }
import ./value_set { ValueSet }

pub type Captures {
  indexes: List<Index>,         // one for each of the layout's lookups
  feeds: Map<Int, List<Size>>,  // the indexes that each line's matches go into
}
  claim every id, index in @indexes { @feeds.get(index.lookup.line) is some(ids) and ids.has(id) }
  claim every line, ids in @feeds {
    every id in ids { @indexes.get(id)?.lookup.line == line }
  }

// What one Lookup has seen, by the values of its keys.
data Index {
  lookup: Lookup,
  values: Map<List<Text>, ValueSet> = Map(),
  // More values may exist for any key that starts with one of these, at the paths that it has.
  gaps: Map<List<Text>, Subtrees> = Map(),
}

// Whether `bindings` gives the lookup's first keys these values.
spec fn begins(lookup: Lookup, key: [Text], bindings: [Binding]) -> Bool {
  key.size <= lookup.keys.size
    and every i, value in key { value_in(bindings, lookup.keys[i]) == value }
}

// The same, with no key left that has a value.
spec fn is_key(lookup: Lookup, key: [Text], bindings: [Binding]) -> Bool {
  begins(lookup, key, bindings)
    and (key.size == lookup.keys.size or value_in(bindings, lookup.keys[key.size]) is none)
}

spec fn Index.holds(self, key: List<Text>, value: Text) -> Bool {
  @values.get(key) is some(set) and set.values.has(value)
}

spec fn Index.offers(self, bindings: [Binding], value: Text) -> Bool {
  any key: List<Text> { is_key(@lookup, key, bindings) and @holds(key, value) }
}

spec fn Index.has_mark(self, key: List<Text>, root: List<u8>) -> Bool {
  @gaps.get(key) is some(paths) and paths.has_root(root)
}

// Whether the lookup asks for what was captured in or below this folder.
spec fn asks_within(lookup: Lookup, bindings: [Binding], root: [u8]) -> Bool {
  name = lookup.path else return true
  path = value_in(bindings, name) else return true
  is_within(path.bytes, root)
}

spec fn Index.may_hide(self, bindings: [Binding]) -> Bool {
  any key: List<Text> {
    begins(@lookup, key, bindings) and @may_hide_under(key, bindings)
  }
}

spec fn Index.may_hide_under(self, key: List<Text>, bindings: [Binding]) -> Bool {
  any root: List<u8> {
    @has_mark(key, root) and asks_within(@lookup, bindings, root)
  }
}

spec fn Index.is_marked(self, bindings: [Binding], root: Str) -> Bool {
  any key: List<Text> {
    begins(@lookup, key, bindings) and @has_mark(key, root.bytes)
  }
}

// Whether the value was captured, together with those in `bindings`.
pub spec fn Captures.offers(self, borrow: Borrow, bindings: [Binding], value: Text) -> Bool {
  every id in borrow.lookups { id < @indexes.size and @indexes[id].offers(bindings, value) }
}

// Whether a value that goes with `bindings` might be in a part that couldn't be checked.
pub spec fn Captures.may_hide(self, borrow: Borrow, bindings: [Binding]) -> Bool {
  any id in borrow.lookups { id < @indexes.size and @indexes[id].may_hide(bindings) }
}

// Whether every lookup of the line has a gap that covers `bindings`, in and below the path `root`.
pub spec fn Captures.is_marked(self, line: Int, bindings: [Binding], root: Str) -> Bool {
  every index in @indexes {
    if index.lookup.line == line { index.is_marked(bindings, root) }
  }
}

// Whether nothing that `earlier` had has been forgotten.
pub spec fn Captures.has_all_of(self, earlier: Captures) -> Bool {
  @indexes.size == earlier.indexes.size and every id, index in earlier.indexes {
    @indexes[id].lookup == index.lookup
      and (every key: List<Text> {
        every root: List<u8> {
          if index.has_mark(key, root) { @indexes[id].has_mark(key, root) }
        }
      })
      and every key: List<Text> {
        every value: Text {
          if index.holds(key, value) { @indexes[id].holds(key, value) }
        }
      }
  }
}

pub spec fn Captures.has_same_values(self, other: Captures) -> Bool {
  @indexes.size == other.indexes.size
    and every id, index in other.indexes { identical(@indexes[id].values, index.values) }
}

pub fn Captures.new(lookups: [Lookup]) -> Captures {
  claim every index in result.indexes { index.values.is_empty() and index.gaps.is_empty() }

  var feeds = Map<Int, List<Size>>()
  for id, lookup in lookups { feeds.get_or_insert(lookup.line, []).push(id) }
  Captures { indexes: lookups.map(lookup => Index { lookup }), feeds }
}

// Returns the keys' values, as far as they have any.
fn Index.key(self, bindings: [Binding]) -> List<Text> {
  claim is_key(@lookup, result, bindings)

  var key = List<Text>()
  for name in @lookup.keys { key.push(value_of(bindings, name) else break) }
  key
}

spec fn is_seen(lookup: Lookup, line: Int, bindings: [Binding], key: [Text], value: Text) -> Bool {
  lookup.line == line and is_key(lookup, key, bindings) and value_in(bindings, lookup.name) == value
}

// Records one match of a line.
pub fn Captures.record(edit self, line: Int, bindings: [Binding]) {
  claim @has_all_of(old self)

  // The line's lookups gain just the value that the match has, under just the match's key.
  claim every id, index in old @indexes {
    every key: List<Text> {
      every value: Text {
        @indexes[id].holds(key, value)
          == (index.holds(key, value) or is_seen(index.lookup, line, bindings, key, value))
      }
    }
  }

  feeds = @feeds.get(line) else return
  for at, id in feeds {
    invariant @has_all_of(old self)
    invariant every each, index in old @indexes {
      every key: List<Text> {
        every value: Text {
          @indexes[each].holds(key, value)
            == (index.holds(key, value)
              or (feeds[..at].has(each) and is_seen(index.lookup, line, bindings, key, value)))
        }
      }
    }

    edit index = @indexes[id]
    value = value_of(bindings, index.lookup.name) else panic("a line binds what it's asked for")
    key = index.key(bindings)
    proof has_one_key(index.lookup, key, bindings)
    index.values.get_or_insert(key, ValueSet.new()).add(value)
  }
}

// Records that a line may have matches that couldn't be seen, and which begin with `bindings`.
// Under a deep line, they're in or below the path `root`.
pub fn Captures.record_gap(edit self, line: Int, bindings: [Binding], root: Str) {
  claim @has_all_of(old self) and @has_same_values(old self)
  claim @is_marked(line, bindings, root)

  feeds = @feeds.get(line) else return
  for at, id in feeds {
    invariant every done in feeds[..at] { @indexes[done].is_marked(bindings, root) }

    key = @indexes[id].key(bindings)
    @indexes[id].gaps.get_or_insert(key, Subtrees.new()).add(root)
  }
}

// Returns the values that were captured together with those in `bindings`.
pub fn Captures.values(self, borrow: Borrow, bindings: [Binding]) -> List<Text> {
  claim every value: Text { result.has(value) == @offers(borrow, bindings, value) }

  sets = @sets(borrow, bindings) else return []
  smallest(sets).values.keys().filter(value => all_have(sets, value))
}

// A captured value, and the entries whose names contain it.
pub data Group { value: Text, entries: List<Size> }

// Returns a group for each of `values`, in the same order. Without `keep_empty`, a value that's in
// no name is left out, and the time goes by the names, however many values there are.
pub fn Captures.groups(
  self,
  borrow: Borrow,
  bindings: [Binding],
  folder: Folder,
  among: [Size],
  keep_empty: Bool,
) -> List<Group> {
  claim every group in result { @offers(borrow, bindings, group.value) }
  claim every value: Text {
    if keep_empty and @offers(borrow, bindings, value) {
      any group in result { group.value == value }
    }
  }

  claim every index in among {
    every value: Text {
      if @offers(borrow, bindings, value) and folder.mentions(index, value) {
        any group in result { group.value == value and group.entries.has(index) }
      }
    }
  }

  sets = @sets(borrow, bindings) else return []
  all = smallest(sets)
  found = folder.group_by_value(among, all)
  positions = if keep_empty { all.positions() } else { found.keys().sorted() }
  var groups = List<Group>()
  for at, position in positions {
    invariant every value: Text {
      if all.values.position(value) is some(done)
          and positions[..at].has(done)
          and all_have(sets, value) {
        any group in groups {
          group.value == value and group.entries == (found.get(done) else [])
        }
      }
    }

    value = all.values.key_at(position)
    if all_have(sets, value) {
      groups.push(Group { value, entries: found.get(position) else [] })
    }
  }

  groups
}

// About how many values and combinations of them there are. It stops once that's over the limit.
pub fn Captures.count(self, borrows: [Borrow], bindings: [Binding], limit: Int) -> Int {
  [borrow, ..] = borrows else return 0
  sets = @sets(borrow, bindings) else return 0
  var total: Int = smallest(sets).values.size
  if total > limit or borrows.size == 1 { return total }

  for value in @values(borrow, bindings) {
    total += @count(borrows[1..], bindings + [Binding { name: borrow.name, value }], limit - total)
    if total > limit { break }
  }

  total
}

// Like `values`, where `bindings` may still lack some placeholders that they depend on. It then has
// at least those for each value that these could take.
pub fn Captures.possible_values(self, borrow: Borrow, bindings: [Binding]) -> List<Text> {
  for id in borrow.lookups {
    index = @indexes[id]
    start = index.key(bindings)
    if start.size == index.lookup.keys.size { continue }

    var all = Set<Text>()
    for key, set in index.values {
      if key.first_items(start.size) == start { all.add_all(set.values) }
    }

    return all.into_list()
  }

  @values(borrow, bindings)
}

// All that a borrow's values depend on. The lines that capture them come earlier in the match that
// has these keys, so once a later line asks, they no longer change.
pub type Query { keys: List<(Size, List<Text>)> }

pub fn Captures.query(self, borrow: Borrow, bindings: [Binding]) -> Query {
  Query { keys: borrow.lookups.map(id => (id, @indexes[id].key(bindings))) }
}

// Returns each lookup's values, or none if one of them has none.
fn Captures.sets(self, borrow: Borrow, bindings: [Binding]) -> List<read ValueSet>? {
  claim every value: Text {
    @offers(borrow, bindings, value) == (result is some(sets) and all_have(sets, value))
  }

  var sets = List<read ValueSet>()
  for at, id in borrow.lookups {
    invariant sets.size == at
    invariant every i in 0..at {
      borrow.lookups[i] < @indexes.size and every value: Text {
        sets[i].values.has(value) == @indexes[borrow.lookups[i]].offers(bindings, value)
      }
    }

    key = @indexes[id].key(bindings)
    proof has_one_key(@indexes[id].lookup, key, bindings)
    sets.push(try @indexes[id].values.get(key))
  }

  sets
}

fn smallest(sets: [read ValueSet]) -> read ValueSet {
  sets.min_by(set => set.values.size) else panic("a borrowed placeholder was captured")
}

fn all_have(sets: [read ValueSet], value: Str) -> Bool { sets.all(set => set.values.has(value)) }

// Whether `values` might have returned more, if all of the tree could be read.
pub fn Captures.has_gap(self, borrow: Borrow, bindings: [Binding]) -> Bool {
  claim result == @may_hide(borrow, bindings)

  for id in borrow.lookups {
    key = @indexes[id].key(bindings)
    proof has_one_key(@indexes[id].lookup, key, bindings)
    for size in 0..key.size + 1 {
      invariant every gap: List<Text> {
        if begins(@indexes[id].lookup, gap, bindings) and gap.size < size {
          not @indexes[id].may_hide_under(gap, bindings)
        }
      }

      if @indexes[id].has_gap_under(key[..size], bindings) { return true }
    }
  }

  false
}

fn Index.has_gap_under(self, key: [Text], bindings: [Binding]) -> Bool {
  claim result == @may_hide_under(key, bindings)

  paths = @gaps.get(key) else return false
  if @lookup.path is some(name) and value_of(bindings, name) is some(path) {
    paths.covers(path)
  } else {
    not paths.is_empty()
  }
}

// Whether it has a gap in any match at all.
pub fn Captures.has_any_gap(self, borrow: Borrow) -> Bool {
  borrow.lookups.any(id => not @indexes[id].gaps.is_empty())
}

// Whether the values depend on those of one of these placeholders, as services do on their team.
pub fn Captures.depends_on(self, borrow: Borrow, placeholders: [Text]) -> Bool {
  borrow.lookups.any(id => @indexes[id].lookup.keys.any(key => placeholders.has(key)))
}

// Once a line is marked, every later line that borrows from it is in doubt, unless it's in a match
// that differs on one of the lookup's keys, or at a path that's outside the mark's.
pub proof fn a_mark_casts_doubt(
  marked: Captures,
  line: Int,
  bindings: [Binding],
  root: Str,
  later: Captures,
  borrow: Borrow,
  later_bindings: [Binding],
) {
  require marked.is_marked(line, bindings, root), later.has_all_of(marked)
  require any id in borrow.lookups {
    marked.indexes.get(id) is some(index)
      and index.lookup.line == line
      and asks_within(index.lookup, later_bindings, root.bytes)
      and every key in index.lookup.keys {
        if value_in(bindings, key) is some(value) { value_in(later_bindings, key) == value }
      }
  }

  claim later.may_hide(borrow, later_bindings)
}

pub proof fn still_offered(
  earlier: Captures,
  later: Captures,
  borrow: Borrow,
  bindings: [Binding],
  value: Text,
) {
  require later.has_all_of(earlier)
  claim if earlier.offers(borrow, bindings, value) { later.offers(borrow, bindings, value) }
  claim if earlier.may_hide(borrow, bindings) { later.may_hide(borrow, bindings) }
}

proof fn has_one_key(lookup: Lookup, key: [Text], bindings: [Binding]) {
  require is_key(lookup, key, bindings)
  claim every other: List<Text> {
    begins(lookup, other, bindings) == (other.size <= key.size and other == key[..other.size])
  }

  claim every other: List<Text> { is_key(lookup, other, bindings) == (other == key) }
}
