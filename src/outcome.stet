// What some rules made of one folder.
import ./findings { Finding, Obligation, Problem }
import ./folder { Folder }

pub data Outcome {
  findings: List<Finding> = [],
  claimed: Map<Size, Grip> = Map(),  // the entries that count for a rule
  forbidden: Set<Size> = Set(),  // those that were reported as forbidden
  doubtful: Set<Size> = Set(),  // those that may count, for a value that couldn't be read
  wrong_kinds: Map<Size, Obligation> = Map(),  // those that only their kind kept from counting
  vacancies: List<Vacancy> = [],
}

// How closely a rule names an entry, from loosest to closest.
pub type Grip = wildcard | placeholder | exact_name

// An obligation that has room for another entry, and needs one if it's unmet.
pub data Vacancy { obligation: Obligation, is_unmet: Bool, has_placeholder: Bool }

pub fn Outcome.add_claim(edit self, entry: Size, grip: Grip) {
  edit closest = @claimed.get_or_insert(entry, grip)
  if Int(grip) > Int(closest) { closest = grip }
}

pub fn Outcome.report(edit self, take path: Text, take problem: Problem) {
  @findings.push(Finding { path, problem })
}

pub fn Outcome.accounts_for(self, entry: Size) -> Bool {
  @claimed.has(entry) or @forbidden.has(entry) or @doubtful.has(entry)
}

pub fn Outcome.is_left_over(self, folder: Folder, entry: Size) -> Bool {
  not @accounts_for(entry) and not folder.ignored[entry]
}

pub fn Outcome.merge(edit self, take other: Outcome) {
  @findings.append(take other.findings)
  @vacancies.append(take other.vacancies)
  for entry, grip in other.claimed { @add_claim(entry, grip) }
  @forbidden.add_all(other.forbidden)
  @doubtful.add_all(other.doubtful)
  for entry, obligation in other.wrong_kinds { _ = @wrong_kinds.get_or_insert(entry, obligation) }
}

pub fn Outcome.report_leftovers(edit self, folder: Folder) {
  for index, entry in folder.entries {
    if not @is_left_over(folder, index) { continue }

    problem: Problem = match @wrong_kinds.get(index) {
      some(obligation) => :wrong_type(obligation, entry.kind)
      none => :extra(entry.kind)
    }

    @report(folder.path_of(index), problem)
  }
}
