// Remembers which values each entry is in place for, so that it isn't called a slip for others.
import ./folder { Folder }
import ./pattern { Binding }

// This is for the whole tree, since several lines may each list the same folder.
pub type Places {
  values: Map<Text, List<Binding>> = Map(),  // by path, those that the entry is in place for
  unread: Map<Text, List<Text>> = Map(),     // the placeholders whose unread values it may be for
  finished: Set<Text> = Set(),               // the folders that have had their hints
  pub readonly came_late: Bool = false,      // An entry of one of those was recorded.
}

// Entries of one folder that count for a line with these values, which don't have too many.
pub data Placement {
  entries: List<Size>,
  values: List<Binding>,
  // The lines of the choices around it, which all picked it. It's none once one has picked another
  // alternative, though the entries are still in place.
  won_choices: List<Int>? = List<Int>(),
}

// For each of `placeholders`, the entry can only be a slip for a value in `values`.
pub data Place { placeholders: List<Text>, values: List<Binding> }

// Whether a name that's asked for with `wanted` is another value's than the entry's: the entry may
// be for an unread value of that placeholder, or is in place for some, and not for this one.
pub spec fn Places.rules_out(self, path: Str, wanted: Binding) -> Bool {
  (@unread.get(path) is some(unread) and unread.has(wanted.name))
    or (@values.get(path) is some(own)
      and not own.has(wanted)
      and any each in own { each.name == wanted.name })
}

pub fn Places.new() -> Places { Places {} }

// Records that the entry may be for a value of the placeholder that couldn't be read.
pub fn Places.add_unread(edit self, folder: Folder, entry: Size, placeholder: Str) {
  if @finished.has(folder.path) { @came_late = true }
  @unread.get_or_insert(folder.path_of(entry), []).push_unique(placeholder)
}

// Records what one listing of a folder has in place, just before its hints are looked for.
pub fn Places.finish(edit self, folder: Folder, placements: [Placement]) {
  if not placements.is_empty() and @finished.has(folder.path) { @came_late = true }
  @finished.add(folder.path)
  for placement in placements {
    for entry in placement.entries {
      edit own = @values.get_or_insert(folder.path_of(entry), [])
      for value in placement.values { own.push_unique(value) }
    }
  }
}

// By entry, the lines of the choices that have it in place in the alternative that's explained.
pub fn won_choices(placements: [Placement]) -> Map<Size, List<Int>> {
  var lines = Map<Size, List<Int>>()
  for placement in placements {
    for line in placement.won_choices else [] {
      for entry in placement.entries { lines.get_or_insert(entry, []).push_unique(line) }
    }
  }

  lines
}

pub fn Places.at(self, path: Str) -> Place {
  claim every wanted: Binding { result.allows(wanted) == not @rules_out(path, wanted) }

  unread = @unread.get(path) else []
  own = @values.get(path) else []
  var place = Place { placeholders: unread, values: [] }
  for at, value in own {
    invariant every name: Text {
      place.placeholders.has(name)
        == (unread.has(name) or any each in own[..at] { each.name == name })
    }

    invariant every each: Binding {
      place.values.has(each) == (own[..at].has(each) and not unread.has(each.name))
    }

    place.placeholders.push_unique(value.name)
    if not unread.has(value.name) { place.values.push(value) }
  }

  place
}

pub fn Place.allows(self, wanted: Binding) -> Bool {
  not @placeholders.has(wanted.name) or @values.has(wanted)
}
