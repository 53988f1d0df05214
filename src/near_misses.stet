// Points out the entries of a folder that were probably meant to have a name that's asked for.
import ./findings { Finding, Obligation }
import ./folder { Folder }
import ./outcome { Outcome, Vacancy }
import ./tree { Entry }
import ./typos { Patterns }

pub fn find(folder: Folder, outcome: Outcome, is_open: Bool) -> List<Finding> {
  claim every each in result { each.problem is :near_miss(_) }

  var unwanted = List<Size>(), tolerated = List<Size>(), captured = List<Size>()
  for index in 0..folder.entries.size {
    match outcome.claimed.get(index) {
      some(:exact_name) => {}
      some(:placeholder) => captured.push(index)
      some(:wildcard) => tolerated.push(index)
      none if is_open or not outcome.is_left_over(folder, index) => tolerated.push(index)
      none => unwanted.push(index)
    }
  }

  // An entry that breaks no rule is only suspected if something is missing. And a.c isn't a slip
  // for a.h, if it's the reason that a.h is asked for.
  unmet = outcome.vacancies.filter(vacancy => vacancy.is_unmet)
  pair(folder, unwanted, outcome.vacancies)
    + pair(folder, tolerated, unmet)
    + pair(folder, captured, unmet.filter(vacancy => not vacancy.has_placeholder))
}

// Gives each suspect its closest vacancy, if any is close. A tie goes to the first.
fn pair(folder: Folder, suspects: [Size], vacancies: [Vacancy]) -> List<Finding> {
  claim every each in result { each.problem is :near_miss(_) }

  var found = List<Finding>(), left = Set.of(suspects)
  for edits in 0..=typos.max_edits {
    if left.is_empty() or vacancies.is_empty() { break }

    var patterns = Patterns.new()
    for id, vacancy in vacancies {
      pattern = vacancy.obligation.pattern
      if edits <= typos.allowed_edits(pattern) { patterns.add(pattern, id) }
    }

    for index in left.keys() {
      entry = folder.entries[index]
      close = patterns.within(entry.name, edits).sorted()
      id = close.first_where(each => could_fill(entry, vacancies[each].obligation)) else continue
      wanted = vacancies[id].obligation
      found.push(Finding { path: folder.path_of(index), problem: :near_miss(wanted) })
      _ = left.swap_remove(index)
    }
  }

  found
}

// Whether another name is all that the entry lacks.
fn could_fill(entry: Entry, wanted: Obligation) -> Bool {
  (wanted.kind is none or wanted.kind == entry.kind) and not wanted.pattern.fits(entry.name)
}
