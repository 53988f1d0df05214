// A tree in memory, and what else the tests share.
import ./checker
import ./findings { Finding }
import ./parser
import ./report
import ./tree { Entry, Kind, Listing, Tree }

// The start of a layout. The values of {x} are the files in the folders of x/.
pub const captures_x = "x/\n */\n  \{x}\n"

pub data FakeTree { folders: Map<Text, Map<Text, Kind>>, unreadable: Set<Text> }

// `paths` has spaces between its paths. `a/` is a folder, `a/!` one that can't be read, and `a@` a
// link. The folders above a path are implied.
pub fn FakeTree.new(paths: Str) -> FakeTree {
  var fake = FakeTree { folders: Map(), unreadable: Set() }
  for path in paths.words() {
    names = path.split('/').list()
    var folder = ""
    for index, name in names {
      edit entries = fake.folders.get_or_insert(folder, Map())
      if index < names.size - 1 {
        entries[name] = :folder
        folder.add("{name}/")
      } else if name == "!" {
        fake.unreadable.add(folder)
      } else if name.strip_suffix("@") is some(link) {
        entries[link] = :link
      } else if name != "" {
        entries[name] = :file
      }
    }
  }

  _ = fake.folders.get_or_insert("", Map())
  fake
}

pub FakeTree is Tree {
  fn list(self, path: Str) -> Tree.list {
    if @unreadable.has(path) { return :ok(:unreadable("access is denied")) }
    entries = @folders.get(path) else panic("only folders are listed")
    :ok(:entries(entries.map((name, kind) => Entry { name, kind })))
  }
}

pub fn findings_of(layout: Str, paths: Str) -> List<Finding> {
  with Tree = FakeTree.new(paths) { checker.check(parser.parse(layout)) }
}

// The report if every line that could be sparse is, and the report if none is.
pub fn sparse_and_dense(layout: Str, paths: Str) -> (List<Text>, List<Text>) {
  parsed = parser.parse(layout)
  with Tree = FakeTree.new(paths) {
    sparse = checker.check(parsed, names_per_entry: 0)
    dense = checker.check(parsed, names_per_entry: 1_000_000)
    (sparse.map(report.line), dense.map(report.line))
  }
}

pub fn label(finding: Finding) -> Text {
  match finding.problem {
    :missing(_, _) => "missing"
    :too_many(_, _) => "too_many"
    :forbidden(_) | :banned(_) => "forbidden"
    :wrong_type(_, _) => "wrong_type"
    :extra(_) => "extra"
    :mixed(_, _) => "mixed"
    :no_alternative(_, line) => "closest_is_{line}"
    :near_miss(_) => "near_miss"
    :unreadable(_) => "unreadable"
    :unknown_values(_, _) => "unknown_values"
  }
}

// Such as "missing a/b". An extra entry and a wrongly typed one are both "unwanted".
pub fn violations(found: [Finding]) -> List<Text> {
  found.filter(finding => finding.severity() == :violation).map(finding => {
    kind = label(finding).replace("extra", "unwanted").replace("wrong_type", "unwanted")
    "{kind} {finding.path}"
  })
}

// Such as "missing a/b, extra c".
pub fn summary(layout: Str, paths: Str) -> Text {
  findings_of(layout, paths).map(finding => "{label(finding)} {finding.path}").join(", ")
}

// Whether that many edits can make the name fit. It tries each edit at the front of the name.
pub fn is_within(pattern: Str, name: Str, edits: Int) -> Bool {
  if edits < 0 { return false }
  if pattern.is_empty() { return name.size <= edits }
  if pattern[0] == '*' {
    return is_within(pattern[1..], name, edits)
      or (name != "" and is_within(pattern, name[1..], edits))
  }

  if is_within(pattern[1..], name, edits - 1) { return true }
  if name.is_empty() { return false }

  is_same = pattern[0] == '?' or pattern[0] == name[0]
  is_swap = pattern.size > 1 and name.size > 1 and pattern[0] == name[1] and pattern[1] == name[0]
  is_within(pattern, name[1..], edits - 1)
    or is_within(pattern[1..], name[1..], if is_same { edits } else { edits - 1 })
    or (is_swap and is_within(pattern[2..], name[2..], edits - 1))
}

pub fn all_words(letters: [Str], longest: Int) -> List<Text> {
  var words: List<Text> = [""]
  for _ in 0..longest {
    words = [""] + words.flat_map(word => letters.map(letter => word + letter))
  }

  words.filter(word => word != "" and not word.contains("**"))
}

// The start of a layout, a whole one, and a tree for either.
pub const services = "services/\n  \{service}/\n"
pub const deployments = services + "deploy/\n  \{service}-*.yaml exactly 1\n"
pub const two_services = "services/api/README.md services/api-v2/README.md"

// `names` has spaces between them, as the result does.
pub fn readmes(names: Str) -> Text {
  names.words().map(name => "services/{name}/README.md").join(" ")
}
