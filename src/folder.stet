// One folder of the tree. An entry is known by its position.
import ./findings { Finding }
import ./layout { Filter, any_covers }
import ./pattern { Pattern }
import ./tree { Entry }

// `entries` is sorted by name.
pub data Folder { path: Str, entries: [Entry], ignored: List<Bool> }

pub fn Folder.new(path: Str, entries: [Entry], ignored: [Filter]) -> Folder {
  from path, entries

  Folder {
    path,
    entries,
    ignored: entries.map(entry => any_covers(ignored, entry.name, entry.kind)),
  }
}

pub fn Folder.path_of(self, index: Size) -> Text {
  entry = @entries[index]
  if entry.kind == :folder { "{@path}{entry.name}/" } else { "{@path}{entry.name}" }
}

// Whether there's one finding for each of these entries, with its path.
pub spec fn Folder.is_one_each(self, found: [Finding], entries: [Int]) -> Bool {
  found.size == entries.size and every i, index in entries {
    0 <= index < @entries.size
      and found[i].path.bytes
        == @path.bytes
          + @entries[index].name.bytes
          + if @entries[index].kind == :folder { "/".bytes } else { "".bytes }
  }
}

pub fn Folder.all(self) -> List<Size> { List.filled_by(@entries.size, index => index) }

// Returns the entries whose names fit, whatever their kinds. All of those have to be in `among`.
fn Folder.find(self, pattern: Pattern, among: [Size]) -> List<Size> {
  name = pattern.exact_name() else return among.filter(index => pattern.fits(@entries[index].name))
  if @position_of(name) is some(index) { [index] } else { [] }
}

pub fn Folder.position_of(self, name: Str) -> Size? {
  index = @entries.partition_point(entry => entry.name < name)
  if index < @entries.size and @entries[index].name == name { index } else { none }
}

// Like `find`, less what's ignored or excepted.
pub fn Folder.select(self, pattern: Pattern, among: [Size], exceptions: [Filter]) -> List<Size> {
  is_exact = pattern.exact_name() is not none
  @find(pattern, among).filter(index => @is_eligible(index, is_exact, exceptions))
}

// An exact name finds even an ignored entry.
pub fn Folder.is_eligible(self, index: Size, is_exact: Bool, exceptions: [Filter]) -> Bool {
  entry = @entries[index]
  (is_exact or not @ignored[index]) and not any_covers(exceptions, entry.name, entry.kind)
}

// Whether the name of one of these entries contains the value.
pub spec fn Folder.mentions(self, among: [Size], value: Text) -> Bool {
  any index in among {
    index < @entries.size and @entries[index].name.bytes.contains(value.bytes)
  }
}

// Returns those of the values that it mentions, and that have one of these sizes.
pub fn Folder.mentioned(self, among: [Size], values: Set<Text>, sizes: Set<Size>) -> Set<Text> {
  claim every value in values {
    if sizes.has(value.size) and @mentions(among, value) { result.has(value) }
  }

  var found = Set<Text>()
  for index in among {
    add_pieces(@entries[index].name.bytes, values, sizes, edit found)
  }

  found
}

// Adds the values that `name` contains.
fn add_pieces(name: [u8], values: Set<Text>, sizes: Set<Size>, edit found: Set<Text>) {
  claim every value in old found { found.has(value) }
  claim every value in values {
    if sizes.has(value.size) and name.contains(value.bytes) { found.has(value) }
  }

  for size in sizes {
    invariant every value in values {
      if sizes.has(value.size) and not _rest.has(value.size) and name.contains(value.bytes) {
        found.has(value)
      }
    }

    for start in 0..name.size - size + 1 {
      invariant every done in 0..start {
        every value in values {
          if name[done..done + size] == value.bytes { found.has(value) }
        }
      }

      piece = name[start..start + size].utf8() else continue
      if values.has(piece) { found.add(piece) }
    }
  }
}

// For each value, returns those of `among` whose names contain it. This takes one pass over the
// names, where trying `*-{service}.yaml` on each of them would take a pass for each service.
pub fn Folder.group_by_value(self, among: [Size], values: [Text]) -> List<List<Size>> {
  claim result.size == values.size
  claim every index in among {
    every value in values {
      if index < @entries.size and @entries[index].name.bytes.contains(value.bytes) {
        any position in 0..values.size { values[position] == value and result[position].has(index) }
      }
    }
  }

  var positions = Map<List<u8>, Size>(), sizes = Set<Size>()
  for position, value in values {
    invariant every done in values[..position] {
      positions.has(done.bytes) and sizes.has(done.size)
    }

    invariant every bytes, at in positions { at < values.size and values[at].bytes == bytes }

    positions[value.bytes] = position
    sizes.add(value.size)
  }

  var groups = List.filled(values.size, List<Size>())
  for at, index in among {
    invariant every done in among[..at] {
      every bytes, position in positions {
        if done < @entries.size
            and sizes.has(bytes.size)
            and @entries[done].name.bytes.contains(bytes) {
          groups[position].has(done)
        }
      }
    }

    add_to_groups(@entries[index].name.bytes, index, positions, sizes, edit groups)
  }

  groups
}

// Adds `index` to the group of each value that `name` contains.
fn add_to_groups(
  name: [u8],
  index: Size,
  positions: Map<List<u8>, Size>,
  sizes: Set<Size>,
  edit groups: List<List<Size>>,
) {
  claim only_grew(old groups, groups)
  claim every bytes, position in positions {
    if sizes.has(bytes.size) and name.contains(bytes) {
      position < groups.size and groups[position].has(index)
    }
  }

  for size in sizes {
    invariant every bytes, position in positions {
      if sizes.has(bytes.size) and not _rest.has(bytes.size) and name.contains(bytes) {
        position < groups.size and groups[position].has(index)
      }
    }

    for start in 0..name.size - size + 1 {
      invariant every done in 0..start {
        if positions.get(name[done..done + size]) is some(position) {
          position < groups.size and groups[position].has(index)
        }
      }

      position = positions.get(name[start..start + size]) else continue
      if groups[position].last() != index { groups[position].push(index) }
    }
  }
}

spec fn only_grew(before: [List<Size>], after: [List<Size>]) -> Bool {
  before.size == after.size and every i, group in before {
    every index in group { after[i].has(index) }
  }
}
