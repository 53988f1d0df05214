// What a layout asks of a tree.
import ./pattern { Pattern }
import ./tree { Kind }

pub data Layout { top: Contents, lookups: List<Lookup> }

// What a folder holds. If it's open, it may also hold entries that no rule names.
pub data Contents {
  clauses: List<Clause>,
  is_open: Bool,
  ignored: List<Filter>,  // These hold in the folders below too.
}

// A name after `ignore` or `except`. It has no placeholders.
pub data Filter { pattern: Pattern, folders_only: Bool }

pub fn any_covers(filters: [Filter], name: Str, kind: Kind?) -> Bool {
  filters.any(
    filter => (kind == Kind.folder or not filter.folders_only) and filter.pattern.fits(name)
  )
}

pub type Clause = rule(Rule) | choice(Choice) | deep(Deep)

// A `**/` or a `{dir**}/`, whose contents apply in its own folder and in those below.
pub data Deep {
  line: Int,
  placeholder: Text,  // takes each folder's path, so that each is a match of its own
  role: Role,
  exceptions: List<Filter>,
  contents: Contents,
}

// A search holds each folder to its lines. A ban only looks for what they forbid. A mirror only
// goes to the paths that an earlier line captured.
pub type Role = search | ban | mirror(Borrow)

pub fn Contents.only_forbids(self) -> Bool {
  not @is_open
    and not @clauses.is_empty()
    and @clauses.all(clause => clause is :rule(rule) and rule.count.is_forbidden())
}

// A `one of`.
pub data Choice { line: Int, alternatives: List<Alternative> } where not alternatives.is_empty()
pub data Alternative { line: Int, clauses: List<Clause> }

// One line that names entries. A folder without `contents` may hold anything, and isn't read.
pub data Rule {
  line: Int,
  pattern: Pattern,
  is_exact: Bool,  // It has no wildcard and no new placeholder.
  kind: Kind?,     // none for any kind
  count: Count,
  exceptions: List<Filter>,
  contents: Contents?,
  borrows: List<Borrow>,  // The rule applies once for each combination of their values.
} where borrows.all(borrow => pattern.parts.has(:placeholder(borrow.name)))

// A placeholder that was captured elsewhere. Its values are those that all of these lookups give.
pub data Borrow { name: Text, lookups: List<Size> }

// Asks for the values of `name` in the matches of `line` that agree with the current match on
// `keys`. The keys are in the order in which a walk to that line binds them.
// `path` is the placeholder of a deep line, if the lookup is for one of its paths at a time.
pub data Lookup { line: Int, name: Text, keys: List<Text>, path: Text? }

pub fn Rule.accepts(self, kind: Kind) -> Bool { @kind is none or @kind == kind }

pub data Count { least: Size, most: Size? }

pub type Amount = too_few | enough | too_many

pub fn Count.is_forbidden(self) -> Bool { @most == 0 }

pub fn Count.has_room(self, found: Size) -> Bool { @most is not some(most) or found < most }

// `possible` includes the entries that are in doubt, and `certain` doesn't.
pub fn Count.compare(self, certain: Size, possible: Size) -> Amount {
  if possible < @least {
    :too_few
  } else if @most is some(most) and certain > most {
    :too_many
  } else {
    :enough
  }
}

pub fn Count.describe(self) -> Text {
  most = @most else return "at least {@least}"
  if most == @least {
    "exactly {most}"
  } else if @least == 0 {
    "at most {most}"
  } else {
    "{@least} to {most}"
  }
}
