// The folders that a mirror goes to. A path is written as `net/http`, or `.` for the mirror's own.
import ./layout { Filter, any_covers }

pub type Routes {
  pub readonly ends: Set<Text> = Set(),  // where the mirror's lines apply
  ways: Map<Text, Set<Text>> = Map(),    // the names that lead on from each folder
}

pub fn Routes.new(paths: [Text], exceptions: [Filter]) -> Routes {
  var routes = Routes {}
  for path in paths {
    if is_lifted(path, exceptions) { continue }
    routes.ends.add(path)
    add_way(edit routes.ways, path)
  }

  routes
}

fn is_lifted(path: Str, exceptions: [Filter]) -> Bool {
  path != "." and path.split('/').any(name => any_covers(exceptions, name, :folder))
}

// Goes up from the path until it joins a way that's known.
fn add_way(edit ways: Map<Text, Set<Text>>, path: Str) {
  var rest = path
  while rest != "." {
    (parent, name) = if rest.cut_last('/') is (before, some(last)) {
      (before, last)
    } else {
      (".", rest)
    }

    edit names = ways.get_or_insert(parent, Set())
    if names.has(name) { return }
    names.add(name)
    rest = parent
  }
}

// Returns the names of the folders to go on to.
pub fn Routes.next(self, path: Str) -> List<Text> { @ways.get(path)?.keys() else [] }
