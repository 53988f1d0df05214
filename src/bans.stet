// A ban searches folders that other lines list too, so their findings have to be reconciled.
import ./findings { Finding, is_doubt, is_violation }
import ./outcome { Outcome }

// Returns what a ban keeps of its lines' outcome in one folder.
pub fn outcome_of(lines: Outcome) -> Outcome {
  claim if lines.is_honest() { result.is_honest() }
  claim result.allows_nothing()
  claim findings.verdict(result.findings) == findings.verdict(lines.findings)

  Outcome { findings: lines.findings.map(as_banned), forbidden: lines.forbidden }
}

fn as_banned(finding: Finding) -> Finding {
  :forbidden(obligation) = finding.problem else return finding
  Finding { path: finding.path, problem: :banned(obligation) }
}

// An entry that a ban forbids isn't also reported as left over, whichever line listed its folder.
pub fn drop_leftovers(edit found: List<Finding>) {
  claim found.any(is_violation) == (old found).any(is_violation)
  claim found.any(is_doubt) == (old found).any(is_doubt)

  var banned = Set<Text>()
  for finding in found {
    invariant every path in banned {
      any each in found { each.problem is :banned(_) and each.path == path }
    }

    if finding.problem is :banned(_) { banned.add(finding.path) }
  }

  found.retain(finding => not (is_leftover(finding) and banned.has(finding.path)))
}

// Whether it's only reported because no line allows the entry.
fn is_leftover(finding: Finding) -> Bool {
  finding.problem is :extra(_)
    or (finding.problem is :wrong_type(wanted, _) and wanted.pattern.exact_name() is none)
}
