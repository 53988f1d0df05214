// What some rules made of one folder.
import ./findings { Finding, Obligation, Problem, is_doubt, is_violation }
import ./folder { Folder }
import ./pattern { Binding, Pattern }
import ./places { Placement }
import ./vacancies { Vacancy }

pub data Outcome {
  findings: List<Finding> = [],
  claimed: Map<Size, Grip> = Map(),  // the entries that count for a rule
  forbidden: Set<Size> = Set(),  // those that were reported as forbidden
  doubtful: Set<Size> = Set(),  // those that may count, for a value that couldn't be read
  overlooked: Set<Size> = Set(),  // those that `...` or `ignore` under a `**/` lets off
  wrong_kinds: Map<Size, Obligation> = Map(),  // those that only their kind kept from counting
  placements: List<Placement> = [],
  vacancies: List<Vacancy> = [],
  capturing: List<Matches> = [],  // those of the lines with a new placeholder
}

// How closely a rule names an entry, from loosest to closest.
pub type Grip = wildcard | placeholder | exact_name

// A pattern with a new placeholder, and the entries that gave it values, or may have.
pub data Matches { pattern: Pattern, entries: List<Size> }

pub spec fn Outcome.keeps_doubts(self, other: Outcome) -> Bool {
  every entry in other.doubtful { @doubtful.has(entry) }
}

// Whether an entry that counts for no rule is only let off where a finding keeps the tree from
// passing.
pub spec fn Outcome.is_honest(self) -> Bool {
  (every entry in @doubtful { @claimed.has(entry) or @findings.any(is_doubt) })
    and every _entry in @forbidden { @findings.any(is_violation) }
}

// Whether this only adds to `earlier`, and is honest if that was.
pub spec fn Outcome.follows(self, earlier: Outcome) -> Bool {
  earlier.findings.is_prefix_of(@findings)
    and @keeps_doubts(earlier)
    and if earlier.is_honest() { @is_honest() } else { true }
}

pub spec fn Outcome.allows_nothing(self) -> Bool {
  @claimed.is_empty() and @doubtful.is_empty() and @overlooked.is_empty()
}

pub fn Outcome.add_claim(edit self, entry: Size, grip: Grip) {
  edit closest = @claimed.get_or_insert(entry, grip)
  if Int(grip) > Int(closest) { closest = grip }
}

// Records that the entries are in place for each of these values.
pub fn Outcome.place(edit self, entries: [Size], values: [Binding]) {
  if entries.is_empty() or values.is_empty() { return }
  @placements.push(Placement { entries, values })
}

pub fn Outcome.report(edit self, take path: Text, take problem: Problem) {
  @findings.push(Finding { path, problem })
}

pub fn Outcome.accounts_for(self, entry: Size) -> Bool {
  @claimed.has(entry) or @forbidden.has(entry) or @doubtful.has(entry)
}

pub fn Outcome.is_left_over(self, folder: Folder, entry: Size) -> Bool {
  not @accounts_for(entry) and not folder.ignored[entry] and not @overlooked.has(entry)
}

pub fn Outcome.merge(edit self, take other: Outcome) {
  claim @findings == old @findings + old other.findings
  claim @keeps_doubts(old self) and @keeps_doubts(old other)
  claim if (old self).is_honest() and (old other).is_honest() { @is_honest() }

  @findings.append(take other.findings)
  @placements.append(take other.placements)
  @vacancies.append(take other.vacancies)
  @capturing.append(take other.capturing)
  for entry, grip in other.claimed { @add_claim(entry, grip) }
  @forbidden.add_all(other.forbidden)
  @doubtful.add_all(other.doubtful)
  @overlooked.add_all(other.overlooked)
  for entry, obligation in other.wrong_kinds { _ = @wrong_kinds.get_or_insert(entry, obligation) }
}

// Whether no rule names the entry or might name it, and it isn't ignored or overlooked.
pub spec fn Outcome.is_stray(self, folder: Folder, entry: Int) -> Bool {
  not (@claimed.has(entry) or @forbidden.has(entry) or @doubtful.has(entry))
    and folder.ignored.get(entry) == false
    and not @overlooked.has(entry)
}

pub spec fn Outcome.strays(self, folder: Folder) -> [Int] {
  range_list(0, folder.entries.size).filter(entry => @is_stray(folder, entry))
}

pub fn Outcome.leftovers(self, folder: Folder) -> List<Finding> {
  claim folder.is_one_each(result, @strays(folder))
  claim every each in result { each.problem is :extra(_) | :wrong_type(_, _) }

  var found = List<Finding>()
  for index, entry in folder.entries {
    invariant folder.is_one_each(
      found,
      range_list(0, index).filter(each => @is_stray(folder, each)),
    )

    if not @is_left_over(folder, index) { continue }

    problem: Problem = match @wrong_kinds.get(index) {
      some(obligation) => :wrong_type(obligation, entry.kind)
      none => :extra(entry.kind)
    }

    found.push(Finding { path: folder.path_of(index), problem })
  }

  found
}
