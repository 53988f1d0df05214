// Settles a `one of`, once each of its alternatives has been checked.
import ./findings { Finding, Problem }
import ./folder { Folder }
import ./layout { Choice }
import ./outcome { Outcome }

// `tried` has an outcome for each alternative. The result has the violations of just one of them.
pub fn settle(folder: Folder, choice: Choice, take tried: List<Outcome>) -> Outcome {
  // For each entry that an alternative names, the line of the first that does.
  var owners = Map<Size, Int>()
  for index, each in tried {
    for entry, _ in each.claimed {
      _ = owners.get_or_insert(entry, choice.alternatives[index].line)
    }
  }

  doubts = tried.map(each => shared_doubts(tried, each))
  for index, edit each in tried {
    each.findings.extend(doubts[index])
    for entry, owner in owners {
      if each.accounts_for(entry) { continue }
      each.report(folder.path_of(entry), :mixed(choice.alternatives[index].line, owner))
    }
  }

  best = choose(tried.map(each => score(each.findings)))
  var chosen = tried.remove(best)
  for other in tried {
    for entry, grip in other.claimed { chosen.add_claim(entry, grip) }
    chosen.doubtful.add_all(other.doubtful)
  }

  if findings.count(chosen.findings, :violation) > 0 {
    note: Problem = :no_alternative(choice.line, choice.alternatives[best].line)
    chosen.findings.insert(0, Finding { path: folder.path, problem: note })
    for other in tried { chosen.vacancies.extend(other.vacancies) }
  }

  chosen
}

// If another alternative may name an entry that this one doesn't, then this one may be broken. So
// what's unchecked in that one is unchecked here too.
fn shared_doubts(tried: [Outcome], own: Outcome) -> List<Finding> {
  var found = List<Finding>()
  for other in tried {
    if other.doubtful.any(entry => {
      not own.doubtful.has(entry) and not tried.any(each => each.claimed.has(entry))
    }) {
      found.append(other.findings.filter(finding => finding.severity() == :unchecked))
    }
  }

  found
}

data Score { violations: Size, unchecked: Size }

fn score(found: [Finding]) -> Score {
  Score {
    violations: findings.count(found, :violation),
    unchecked: findings.count(found, :unchecked),
  }
}

spec fn fits(score: Score) -> Bool { score.violations == 0 and score.unchecked == 0 }

// Returns the position of the alternative to report. One that's known to fit beats an earlier one
// that only might.
fn choose(scores: [Score]) -> Size {
  require not scores.is_empty()
  claim result < scores.size
  claim every each in scores { scores[result].violations <= each.violations }
  claim if scores.any(each => fits(each)) {
    fits(scores[result]) and every earlier in 0..result { not fits(scores[earlier]) }
  } else {
    every earlier in 0..result { scores[earlier].violations > scores[result].violations }
  }

  scores.find(Score { violations: 0, unchecked: 0 })
    else scores.find_min_by(each => each.violations)
    else panic("there's at least one score")
}
