// Remembers which values each entry is in place for, so that it isn't called a slip for others.
import ./folder { Folder }
import ./pattern { Binding }

// This is for the whole tree, since several lines may each list the same folder.
pub type Places {
  values: Map<Text, List<Binding>> = Map(),  // by path, those that the entry is in place for
  unread: Map<Text, List<Text>> = Map(),     // the placeholders whose unread values it may be for
  finished: Set<Text> = Set(),               // the folders that have had their hints
  pub readonly came_late: Bool = false,      // An entry of one of those was recorded.
}

// For each of `placeholders`, the entry can only be a slip for a value in `values`.
pub data Place { placeholders: List<Text>, values: List<Binding> }

pub fn Places.new() -> Places { Places {} }

// Records that the entry counts for this value, which doesn't have too many.
pub fn Places.add(edit self, folder: Folder, entry: Size, value: Binding) {
  if @finished.has(folder.path) { @came_late = true }
  @values.get_or_insert(folder.path_of(entry), []).push_unique(value)
}

// Records that the entry may be for a value of the placeholder that couldn't be read.
pub fn Places.add_unread(edit self, folder: Folder, entry: Size, placeholder: Str) {
  if @finished.has(folder.path) { @came_late = true }
  @unread.get_or_insert(folder.path_of(entry), []).push_unique(placeholder)
}

pub fn Places.finish(edit self, folder: Folder) { @finished.add(folder.path) }

pub fn Places.at(self, path: Str) -> Place {
  unread = @unread.get(path) else []
  var place = Place { placeholders: unread, values: [] }
  for value in @values.get(path) else [] {
    place.placeholders.push_unique(value.name)
    if not unread.has(value.name) { place.values.push(value) }
  }

  place
}
