// Settles a `one of`, once each of its alternatives has been checked.
import ./findings { Finding, Problem, is_doubt, is_hint, is_violation }
import ./folder { Folder }
import ./layout { Choice }
import ./outcome { Outcome }
import ./places { Placement }
import ./report
import ./vacancies { Vacancy }

spec fn is_named(tried: [Outcome], entry: Int) -> Bool {
  any each in tried { each.claimed.has(entry) }
}

spec fn is_foreign(tried: [Outcome], own: Outcome, entry: Int) -> Bool {
  is_named(tried, entry)
    and not (own.claimed.has(entry) or own.forbidden.has(entry) or own.doubtful.has(entry))
}

// The entries that only the other alternatives name.
spec fn foreign(folder: Folder, tried: [Outcome], own: Outcome) -> [Int] {
  range_list(0, folder.entries.size).filter(entry => is_foreign(tried, own, entry))
}

// An alternative's own violations, and one for each foreign entry.
spec fn violations(folder: Folder, tried: [Outcome], own: Outcome) -> Int {
  report.violation_count(own.findings) + foreign(folder, tried, own).size
}

// Whether `other` may name an entry that `own` doesn't, and that no alternative is known to.
spec fn casts_doubt(tried: [Outcome], own: Outcome, other: Outcome) -> Bool {
  any entry in other.doubtful { not own.doubtful.has(entry) and not is_named(tried, entry) }
}

spec fn is_known_to_fit(folder: Folder, tried: [Outcome], own: Outcome) -> Bool {
  violations(folder, tried, own) == 0 and not own.findings.any(is_doubt) and every other in tried {
    not (casts_doubt(tried, own, other) and other.findings.any(is_doubt))
  }
}

// The first that's known to fit, or else the first with the fewest violations.
spec fn is_closest(folder: Folder, tried: [Outcome], best: Int) -> Bool {
  fewest = violations(folder, tried, tried[best])
  (every each in tried { fewest <= violations(folder, tried, each) })
    and if (any each in tried { is_known_to_fit(folder, tried, each) }) {
      is_known_to_fit(folder, tried, tried[best])
        and every earlier in 0..best { not is_known_to_fit(folder, tried, tried[earlier]) }
    } else {
      every earlier in 0..best { violations(folder, tried, tried[earlier]) > fewest }
    }
}

// Whether `found` is a note if this alternative is broken, then its own findings, then one for each
// foreign entry, and then only doubts that it shares.
spec fn explains(
  found: [Finding],
  folder: Folder,
  choice: Choice,
  tried: [Outcome],
  best: Int,
) -> Bool {
  own = tried[best]
  if violations(folder, tried, own) == 0 { return lists(found, folder, tried, own) }
  found.size > 0
    and found[0].problem is :no_alternative(line, closest)
    and line == choice.line
    and choice.alternatives.get(best)?.line == closest
    and lists(found[1..], folder, tried, own)
}

spec fn lists(found: [Finding], folder: Folder, tried: [Outcome], own: Outcome) -> Bool {
  start = own.findings.size
  end = start + foreign(folder, tried, own).size
  end <= found.size
    and own.findings.is_prefix_of(found)
    and folder.is_one_each(found[start..end], foreign(folder, tried, own))
    and (every each in found[start..end] { each.problem is :mixed(_, _) })
    and every each in found[end..] { is_shared(each, tried, own) }
}

spec fn is_shared(finding: Finding, tried: [Outcome], own: Outcome) -> Bool {
  is_doubt(finding) and any other in tried {
    casts_doubt(tried, own, other) and other.findings.has(finding)
  }
}

// Whether `own` passes, and names every entry that `settled` lets off.
spec fn vouches_for(own: Outcome, settled: Outcome, folder: Folder) -> Bool {
  own.findings.all(is_hint) and every entry in 0..folder.entries.size {
    if settled.claimed.has(entry) or settled.doubtful.has(entry) { own.claimed.has(entry) }
  }
}

// `tried` has an outcome for each alternative. The result has the violations of just one of them.
pub fn settle(folder: Folder, choice: Choice, take tried: List<Outcome>) -> Outcome {
  require tried.size == choice.alternatives.size
  proved require every each in tried { each.is_honest() }
  claim any best in 0..(old tried).size {
    is_closest(folder, old tried, best)
      and explains(result.findings, folder, choice, old tried, best)
  }

  claim every each in old tried { result.keeps_doubts(each) }
  claim result.is_honest()

  // A choice only passes if one alternative does, and names every entry that any of them might.
  claim if result.findings.all(is_hint) {
    any own in old tried { vouches_for(own, result, folder) }
  }

  spec all = tried
  objections = List.filled_by(tried.size, index => objections_to(folder, choice, tried, index))
  scores = List.filled_by(tried.size, index => score(tried[index].findings, objections[index]))
  best = choose(scores)
  prove is_closest(folder, all, best)
  overlooked = overlooked_by_unbroken(tried, scores)
  var chosen = tried.remove(best)
  chosen.overlooked.add_all(overlooked)
  gather_placements(edit chosen.placements, choice, tried)
  chosen.findings.extend(objections[best])
  prove lists(chosen.findings, folder, all, all[best])
  let_off(edit chosen, tried)
  prove every entry: Size { chosen.claimed.has(entry) == is_named(all, entry) }
  prove every entry: Size {
    chosen.doubtful.has(entry) == any each in all { each.doubtful.has(entry) }
  }

  proof no_doubt_is_lost(folder, all, all[best], objections[best], chosen)

  prove (violations(folder, all, all[best]) > 0) == (chosen.findings.count(is_violation) > 0)
  spec listed = chosen.findings
  if findings.count(chosen.findings, :violation) > 0 {
    note: Problem = :no_alternative(choice.line, choice.alternatives[best].line)
    chosen.findings.insert(0, Finding { path: folder.path, problem: note })
    prove chosen.findings[1..] == listed
    for other in tried {
      chosen.vacancies.append(other.vacancies.map(each => {
        Vacancy { ..each, lost_choices: each.lost_choices + [choice.line] }
      }))

      chosen.capturing.extend(other.capturing)
    }
  }

  prove if chosen.findings.all(is_hint) { vouches_for(all[best], chosen, folder) }
  prove explains(chosen.findings, folder, choice, all, best)
  chosen
}

// Any alternative can put an entry in place, but only the chosen one's lines have won the choice.
fn gather_placements(edit chosen: List<Placement>, choice: Choice, others: [Outcome]) {
  for edit placement in chosen {
    if edit placement.won_choices is some(lines) { lines.push(choice.line) }
  }

  for other in others {
    chosen.append(other.placements.map(each => Placement { ..each, won_choices: none }))
  }
}

// A `**/` with `...` opens the choice's folder whenever its alternative fits, even if another does.
fn overlooked_by_unbroken(tried: [Outcome], scores: [Score]) -> Set<Size> {
  var overlooked = Set<Size>()
  for index, each in tried {
    if scores[index].violations == 0 { overlooked.add_all(each.overlooked) }
  }

  overlooked
}

// An alternative that only might fit only might open the folder, so those entries are in doubt.
pub fn doubt_overlooked(edit tried: List<Outcome>) {
  claim tried.size == (old tried).size
  claim every index, each in old tried { tried[index].follows(each) }

  named = Set.of(tried.flat_map(each => each.claimed.keys()))
  for edit each in tried {
    if findings.verdict(each.findings) == :incomplete {
      each.doubtful.add_all(each.overlooked.difference(named))
    }
  }
}

// Keeps what the other alternatives name, or may name, from also being called extra.
fn let_off(edit chosen: Outcome, others: [Outcome]) {
  claim identical(chosen, Outcome {
    ..old chosen,
    claimed: chosen.claimed,
    doubtful: chosen.doubtful,
  })

  claim every entry: Size {
    chosen.claimed.has(entry) == ((old chosen).claimed.has(entry) or is_named(others, entry))
  }

  claim every entry: Size {
    chosen.doubtful.has(entry)
      == ((old chosen).doubtful.has(entry) or any other in others { other.doubtful.has(entry) })
  }

  for other in others {
    for entry, grip in other.claimed { chosen.add_claim(entry, grip) }
    chosen.doubtful.add_all(other.doubtful)
  }
}

// What counts against an alternative because of the others.
fn objections_to(folder: Folder, choice: Choice, tried: [Outcome], index: Size) -> List<Finding> {
  require index < tried.size
  spec own = tried[index]
  claim lists(own.findings + result, folder, tried, own)
  claim result.count(is_violation) == foreign(folder, tried, own).size
  claim result.any(is_doubt) == any other in tried {
    casts_doubt(tried, own, other) and other.findings.any(is_doubt)
  }

  mixed = mixed_entries(folder, choice, tried, index)
  doubts = shared_doubts(tried, tried[index])

  // Without this step, the count takes a long search.
  prove mixed.count(is_violation) == mixed.size and doubts.count(is_violation) == 0
  mixed + doubts
}

fn mixed_entries(folder: Folder, choice: Choice, tried: [Outcome], index: Size) -> List<Finding> {
  require index < tried.size
  claim folder.is_one_each(result, foreign(folder, tried, tried[index]))
  claim every each in result { each.problem is :mixed(_, _) }

  var found = List<Finding>()
  for entry in 0..folder.entries.size {
    invariant folder.is_one_each(
      found,
      range_list(0, entry).filter(each => is_foreign(tried, tried[index], each)),
    )

    if tried[index].accounts_for(entry) { continue }
    owner = tried.find_where(each => each.claimed.has(entry)) else continue
    problem: Problem = :mixed(choice.alternatives[index].line, choice.alternatives[owner].line)
    found.push(Finding { path: folder.path_of(entry), problem })
  }

  found
}

// If another alternative may name an entry that this one doesn't, then this one may be broken. So
// what's unchecked in that one is unchecked here too.
fn shared_doubts(tried: [Outcome], own: Outcome) -> List<Finding> {
  claim every each in result { is_shared(each, tried, own) }
  claim every other in tried {
    if casts_doubt(tried, own, other) and other.findings.any(is_doubt) { not result.is_empty() }
  }

  var found = List<Finding>()
  for other in tried {
    if other.doubtful.any(entry => {
      not own.doubtful.has(entry) and not tried.any(each => each.claimed.has(entry))
    }) {
      found.append(other.findings.filter(finding => finding.severity() == :unchecked))
    }
  }

  found
}

data Score { violations: Size, unchecked: Size }

fn score(own: [Finding], objections: [Finding]) -> Score {
  claim result.violations == report.violation_count(own) + objections.count(is_violation)
  claim (result.unchecked > 0) == (own.any(is_doubt) or objections.any(is_doubt))

  Score {
    violations: report.violation_count(own) + findings.count(objections, :violation),
    unchecked: findings.count(own, :unchecked) + findings.count(objections, :unchecked),
  }
}

spec fn fits(score: Score) -> Bool { score.violations == 0 and score.unchecked == 0 }

// Returns the position of the alternative to report. One that's known to fit beats an earlier one
// that only might.
fn choose(scores: [Score]) -> Size {
  require not scores.is_empty()
  claim result < scores.size
  claim every each in scores { scores[result].violations <= each.violations }
  claim if scores.any(each => fits(each)) {
    fits(scores[result]) and every earlier in 0..result { not fits(scores[earlier]) }
  } else {
    every earlier in 0..result { scores[earlier].violations > scores[result].violations }
  }

  scores.find(Score { violations: 0, unchecked: 0 })
    else scores.find_min_by(each => each.violations)
    else panic("there's at least one score")
}

proof fn no_doubt_is_lost(
  folder: Folder,
  tried: [Outcome],
  own: Outcome,
  objections: [Finding],
  settled: Outcome,
) {
  require own.is_honest(), every each in tried { each.is_honest() }
  require settled.findings == own.findings + objections, identical(settled.forbidden, own.forbidden)
  require objections.count(is_violation) == foreign(folder, tried, own).size
  require objections.any(is_doubt) == any other in tried {
    casts_doubt(tried, own, other) and other.findings.any(is_doubt)
  }

  require every entry: Size { settled.claimed.has(entry) == is_named(tried, entry) }
  require every entry: Size {
    settled.doubtful.has(entry) == any each in tried { each.doubtful.has(entry) }
  }

  require every entry, _ in own.claimed { is_named(tried, entry) }
  claim settled.is_honest()
  claim if settled.findings.all(is_hint) { vouches_for(own, settled, folder) }

  prove settled.findings.any(is_doubt) == (own.findings.any(is_doubt) or objections.any(is_doubt))
  prove every entry in settled.doubtful { is_named(tried, entry) or settled.findings.any(is_doubt) }

  if settled.findings.all(is_hint) {
    prove own.findings.all(is_hint) and objections.all(is_hint)
    prove foreign(folder, tried, own).size == 0
    prove every entry in 0..folder.entries.size { not is_foreign(tried, own, entry) }
  }
}
