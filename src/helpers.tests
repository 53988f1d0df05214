// A tree in memory, for tests.
import ./checker
import ./findings { Finding }
import ./parser
import ./tree { Entry, Kind, Listing, Tree }

pub data FakeTree { folders: Map<Text, Map<Text, Kind>>, unreadable: Set<Text> }

// `paths` has spaces between its paths. `a/` is a folder, `a/!` one that can't be read, and `a@` a
// link. The folders above a path are implied.
pub fn FakeTree.new(paths: Str) -> FakeTree {
  var fake = FakeTree { folders: Map(), unreadable: Set() }
  for path in paths.words() {
    names = path.split('/').list()
    var folder = ""
    for index, name in names {
      edit entries = fake.folders.get_or_insert(folder, Map())
      if index < names.size - 1 {
        entries[name] = :folder
        folder.add("{name}/")
      } else if name == "!" {
        fake.unreadable.add(folder)
      } else if name.strip_suffix("@") is some(link) {
        entries[link] = :link
      } else if name != "" {
        entries[name] = :file
      }
    }
  }

  _ = fake.folders.get_or_insert("", Map())
  fake
}

pub FakeTree is Tree {
  fn list(self, path: Str) -> Tree.list {
    if @unreadable.has(path) { return :ok(:unreadable("access is denied")) }
    entries = @folders.get(path) else panic("only folders are listed")
    :ok(:entries(entries.map((name, kind) => Entry { name, kind })))
  }
}

pub fn findings_of(layout: Str, paths: Str) -> List<Finding> {
  with Tree = FakeTree.new(paths) { checker.check(parser.parse(layout)) }
}

pub fn label(finding: Finding) -> Text {
  match finding.problem {
    :missing(_, _) => "missing"
    :too_many(_, _) => "too_many"
    :forbidden(_) => "forbidden"
    :wrong_type(_, _) => "wrong_type"
    :extra(_) => "extra"
    :mixed(_, _) => "mixed"
    :no_alternative(_, line) => "closest_is_{line}"
    :near_miss(_) => "near_miss"
    :unreadable(_) => "unreadable"
    :unknown_values(_, _) => "unknown_values"
  }
}

// Such as "missing a/b, extra c".
pub fn summary(layout: Str, paths: Str) -> Text {
  findings_of(layout, paths).map(finding => "{label(finding)} {finding.path}").join(", ")
}
