// What some rules made of one folder.
import ./findings { Finding, Obligation, Problem }
import ./folder { Folder }

pub data Outcome {
  findings: List<Finding> = [],
  claimed: Set<Size> = Set(),                  // the entries that count for a rule
  excused: Set<Size> = Set(),                  // others that mustn't be reported as left over
  wrong_kinds: Map<Size, Obligation> = Map(),  // those that only their kind kept from counting
}

pub fn Outcome.report(edit self, take path: Text, take problem: Problem) {
  @findings.push(Finding { path, problem })
}

pub fn Outcome.report_leftovers(edit self, folder: Folder) {
  for index, entry in folder.entries {
    if @claimed.has(index) or @excused.has(index) { continue }

    problem: Problem = match @wrong_kinds.get(index) {
      some(obligation) => :wrong_type(obligation, entry.kind)
      none => :extra(entry.kind)
    }

    @report(folder.path_of(index), problem)
  }
}
