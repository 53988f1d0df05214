// A line is sparse in a folder if it requires nothing, and has far more names than there are
// entries. `{user}-{project}.json optional` may have millions. Such a line is only checked for the
// values that the entries contain, and one vacancy stands for all of its names.
import ./captures { Captures }
import ./findings { Obligation }
import ./folder { Folder }
import ./layout { Borrow, Filter, Rule }
import ./pattern { Binding }
import ./vacancies { Vacancy }

// A line is sparse once it has more names than this for each entry. That never changes a report.
// Skipping names saves time on a tree that fits, but makes each near miss dearer to find. With one
// name for each entry it saves nothing, and doubles the time for a folder of misnamed files. By 4
// it saves about as much as it can cost, and any number near that would do.
pub const default_names_per_entry = 4

pub fn is_sparse(
  folder: Folder,
  rule: Rule,
  captures: Captures,
  bindings: [Binding],
  names_per_entry: Size,
) -> Bool {
  limit = names_per_entry * folder.entries.size
  rule.count.least == 0 and captures.count(rule.borrows, bindings, limit) > limit
}

// The names of a sparse line: one for each combination of the values in `borrows`.
pub data SparseLine {
  unfilled: Obligation,  // It has none of those values.
  borrows: List<Borrow>,
  exceptions: List<Filter>,
  full: Set<List<Binding>> = Set(),  // the combinations that were checked, and had no room
}

pub fn SparseLine.has_room_for(self, wanted: Obligation) -> Bool {
  not @full.has(wanted.bindings) and not wanted.is_lifted_by(@exceptions)
}

// One line's way through its values in one folder. It says which of them have to be checked, and
// keeps track of the room that's left.
pub type Sweep = dense(List<Vacancy>) | sparse(SparseLine)

pub fn Sweep.of_sparse(rule: Rule, take unfilled: Obligation) -> Sweep {
  :sparse(SparseLine { unfilled, borrows: rule.borrows, exceptions: rule.exceptions })
}

// Whether a value has to be checked even if it's in no entry's name. Such a value breaks no sparse
// line, but it may lead to a later placeholder's that's unread.
pub fn Sweep.needs_every_value(self, later: [Borrow], captures: Captures) -> Bool {
  self is :dense(_) or later.any(borrow => captures.has_any_gap(borrow))
}

// Records that the line was checked with these values, and left this vacancy or none.
pub fn Sweep.record(edit self, bindings: [Binding], take vacancy: Vacancy?) {
  match edit self {
    :dense(listed) => if take vacancy is some(each) { listed.push(each) }
    :sparse(line) => if vacancy is none { line.full.add(bindings) }
  }
}

pub fn Sweep.into_vacancies(take self) -> List<Vacancy> {
  match take self {
    :dense(listed) => listed
    :sparse(line) => {
      if line.unfilled.count.is_forbidden() { return [] }
      [Vacancy { wanted: :any_of(Box.of(line)), is_unmet: false, has_placeholder: true }]
    }
  }
}
