// One folder of the tree. An entry is known by its position.
import ./findings { Finding }
import ./layout { Filter, any_covers }
import ./pattern { Pattern }
import ./tree { Entry }
import ./value_set { ValueSet }

// `entries` is sorted by name.
pub data Folder { path: Str, entries: [Entry], ignored: List<Bool> }

pub fn Folder.new(path: Str, entries: [Entry], ignored: [Filter]) -> Folder {
  from path, entries

  Folder {
    path,
    entries,
    ignored: entries.map(entry => any_covers(ignored, entry.name, entry.kind)),
  }
}

pub fn Folder.path_of(self, index: Size) -> Text {
  entry = @entries[index]
  if entry.kind == :folder { "{@path}{entry.name}/" } else { "{@path}{entry.name}" }
}

// Whether there's one finding for each of these entries, with its path.
pub spec fn Folder.is_one_each(self, found: [Finding], entries: [Int]) -> Bool {
  found.size == entries.size and every i, index in entries {
    0 <= index < @entries.size
      and found[i].path.bytes
        == @path.bytes
          + @entries[index].name.bytes
          + if @entries[index].kind == :folder { "/".bytes } else { "".bytes }
  }
}

pub fn Folder.all(self) -> List<Size> { List.filled_by(@entries.size, index => index) }

// Returns the entries whose names fit, whatever their kinds. All of those have to be in `among`.
fn Folder.find(self, pattern: Pattern, among: [Size]) -> List<Size> {
  name = pattern.exact_name() else return among.filter(index => pattern.fits(@entries[index].name))
  if @position_of(name) is some(index) { [index] } else { [] }
}

pub fn Folder.position_of(self, name: Str) -> Size? {
  index = @entries.partition_point(entry => entry.name < name)
  if index < @entries.size and @entries[index].name == name { index } else { none }
}

// Like `find`, less what's ignored or excepted.
pub fn Folder.select(self, pattern: Pattern, among: [Size], exceptions: [Filter]) -> List<Size> {
  is_exact = pattern.exact_name() is not none
  @find(pattern, among).filter(index => @is_eligible(index, is_exact, exceptions))
}

// An exact name finds even an ignored entry.
pub fn Folder.is_eligible(self, index: Size, is_exact: Bool, exceptions: [Filter]) -> Bool {
  entry = @entries[index]
  (is_exact or not @ignored[index]) and not any_covers(exceptions, entry.name, entry.kind)
}

// By a value's position in its set, the entries whose names contain it.
pub type Groups = Map<Size, List<Size>>

pub spec fn is_grouped(groups: Groups, position: Size, index: Size) -> Bool {
  groups.get(position) is some(group) and group.has(index)
}

// Whether the entry's name contains the value.
pub spec fn Folder.mentions(self, index: Size, value: Text) -> Bool {
  index < @entries.size and @entries[index].name.bytes.contains(value.bytes)
}

// Groups the entries in `among`, and leaves out the values that none has. This takes one pass over
// the names, where trying `*-{service}.yaml` on each of them would take a pass for each service.
pub fn Folder.group_by_value(self, among: [Size], set: ValueSet) -> Groups {
  claim every index in among {
    every value: Text {
      if set.values.position(value) is some(position) and @mentions(index, value) {
        is_grouped(result, position, index)
      }
    }
  }

  var groups: Groups = Map()
  for index in among { add_to_groups(@entries[index].name, index, set, edit groups) }

  groups
}

// Adds `index` to the group of each value that `name` contains.
fn add_to_groups(name: Str, index: Size, set: ValueSet, edit groups: Groups) {
  claim only_grew(old groups, groups)
  claim every value: Text {
    if set.values.position(value) is some(position) and name.bytes.contains(value.bytes) {
      is_grouped(groups, position, index)
    }
  }

  for at, size in set.sizes {
    invariant every value: Text {
      if set.values.position(value) is some(position)
          and set.sizes[..at].has(value.size)
          and name.bytes.contains(value.bytes) {
        is_grouped(groups, position, index)
      }
    }

    for start in 0..name.size - size + 1 {
      invariant every done in 0..start {
        every value: Text {
          if set.values.position(value) is some(position)
              and name.slice(done, done + size) == value {
            is_grouped(groups, position, index)
          }
        }
      }

      piece = name.slice(start, start + size) else continue
      position = set.values.position(piece) else continue
      edit group = groups.get_or_insert(position, [])
      if group.last() != index { group.push(index) }
    }

    prove every value: Text {
      if name.bytes.contains(value.bytes) { is_slice_of(name, value) }
    } by {
      contains_a_slice(name, value)
    }
  }
}

spec fn is_slice_of(name: Str, value: Text) -> Bool {
  any start in 0..name.size - value.size + 1 { name.slice(start, start + value.size) == value }
}

// One text is only found in another between whole characters.
proof fn contains_a_slice(name: Str, value: Text) {
  claim if name.bytes.contains(value.bytes) { is_slice_of(name, value) }

  if name.bytes.find_bytes(value.bytes) is some(start) {
    utf8_match(name.bytes, value.bytes, start)
  }
}

spec fn only_grew(before: Groups, after: Groups) -> Bool {
  every position, group in before {
    every index in group { is_grouped(after, position, index) }
  }
}
