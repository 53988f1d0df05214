// One folder of the tree. An entry is known by its position.
import ./layout { Filter, any_covers }
import ./pattern { Pattern }
import ./tree { Entry }

// `entries` is sorted by name.
pub data Folder { path: Str, entries: [Entry], ignored: List<Bool> }

pub fn Folder.new(path: Str, entries: [Entry], ignored: [Filter]) -> Folder {
  from path, entries

  Folder {
    path,
    entries,
    ignored: entries.map(entry => any_covers(ignored, entry.name, entry.kind)),
  }
}

pub fn Folder.path_of(self, index: Size) -> Text {
  entry = @entries[index]
  if entry.kind == :folder { "{@path}{entry.name}/" } else { "{@path}{entry.name}" }
}

// Returns the positions of the entries whose names fit, whatever their kinds.
pub fn Folder.find(self, pattern: Pattern) -> List<Size> {
  prefix = if pattern.parts.first() is some(:literal(text)) { text[..] } else { "" }
  var found = List<Size>()
  for index in @entries.partition_point(entry => entry.name < prefix)..@entries.size {
    name = @entries[index].name
    if not name.starts_with(prefix) { break }
    if pattern.fits(name) { found.push(index) }
    if pattern.exact_name() is not none { break }
  }

  found
}

// Like `find`, less what's ignored or excepted. An exact name finds even those, so that an entry
// that's there is never called missing.
pub fn Folder.select(self, pattern: Pattern, exceptions: [Filter]) -> List<Size> {
  found = @find(pattern)
  if pattern.exact_name() is not none { return found }

  found.filter(index => {
    not @ignored[index] and not any_covers(exceptions, @entries[index].name, @entries[index].kind)
  })
}
