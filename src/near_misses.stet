// Points out the entries of a folder that were probably meant to have a name that's asked for.
import ./findings { Finding }
import ./folder { Folder }
import ./outcome { Outcome, Vacancy }
import ./typos { Names }

pub fn find(folder: Folder, outcome: Outcome, is_open: Bool) -> List<Finding> {
  claim every each in result { each.problem is :near_miss(_) }

  var unwanted = List<Size>(), tolerated = List<Size>(), captured = List<Size>()
  for index in 0..folder.entries.size {
    match outcome.claimed.get(index) {
      some(:exact_name) => {}
      some(:placeholder) => captured.push(index)
      some(:wildcard) => tolerated.push(index)
      none if is_open or not outcome.is_left_over(folder, index) => tolerated.push(index)
      none => unwanted.push(index)
    }
  }

  // An entry that breaks no rule is only suspected if something is missing. And a.c isn't a slip
  // for a.h, if it's the reason that a.h is asked for.
  unmet = outcome.vacancies.filter(vacancy => vacancy.is_unmet)
  pair(folder, unwanted, outcome.vacancies)
    + pair(folder, tolerated, unmet)
    + pair(folder, captured, unmet.filter(vacancy => not vacancy.has_placeholder))
}

// Gives each suspect its closest vacancy, if any is close. A tie goes to the first.
fn pair(folder: Folder, suspects: [Size], vacancies: [Vacancy]) -> List<Finding> {
  claim every each in result { each.problem is :near_miss(_) }

  var found = List<Finding>(), left = Set.of(suspects)
  for edits in 0..=typos.max_edits {
    if left.is_empty() or vacancies.is_empty() { break }

    names = Names.new(left.keys(), index => folder.entries[index].name)
    for vacancy in vacancies {
      wanted = vacancy.obligation
      if edits > typos.allowed_edits(wanted.pattern) { continue }

      for index in names.within(wanted.pattern, edits) {
        entry = folder.entries[index]
        could_fill = wanted.kind is none or wanted.kind == entry.kind
        if left.has(index) and could_fill and not wanted.pattern.fits(entry.name) {
          found.push(Finding { path: folder.path_of(index), problem: :near_miss(wanted) })
          _ = left.swap_remove(index)
        }
      }
    }
  }

  found
}
