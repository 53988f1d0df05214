// Points out the entries of a folder that were probably meant to have a name that's asked for.
import ./findings { Finding, Obligation }
import ./folder { Folder }
import ./outcome { Outcome, Source, Vacancy }
import ./pattern { Binding }
import ./tree { Entry }
import ./typos { Patterns }

pub fn find(folder: Folder, outcome: Outcome, is_open: Bool) -> List<Finding> {
  claim every each in result { each.problem is :near_miss(_) }

  var unwanted = List<Size>(), tolerated = List<Size>(), captured = List<Size>()
  for index in 0..folder.entries.size {
    match outcome.claimed.get(index) {
      some(:exact_name) => {}
      some(:placeholder) => captured.push(index)
      some(:wildcard) => tolerated.push(index)
      none if is_open or not outcome.is_left_over(folder, index) => tolerated.push(index)
      none => unwanted.push(index)
    }
  }

  // An entry that breaks no rule is only suspected if something is missing.
  unmet = outcome.vacancies.filter(vacancy => vacancy.is_unmet)
  pair(folder, unwanted, outcome.vacancies)
    + pair(folder, tolerated, unmet)
    + pair_captured(folder, captured, unmet, outcome.sources)
}

// The values that were captured from each entry.
type Values = Map<Size, List<Binding>>

// part1.c isn't a slip for part1.h, if it's the reason that part1.h is asked for. Nor is it one for
// its neighbor's part2.h, so a name with a placeholder has to be within one edit.
fn pair_captured(
  folder: Folder,
  suspects: [Size],
  unmet: [Vacancy],
  sources: [Source],
) -> List<Finding> {
  claim every each in result { each.problem is :near_miss(_) }

  if unmet.is_empty() { return [] }

  var values: Values = Map()
  for source in sources {
    for index in source.entries {
      captured = source.pattern.capture(folder.entries[index].name) else panic("the name fits")
      values.get_or_insert(index, []).append(captured)
    }
  }

  pair(folder, suspects, unmet, values, placeholder_edits: 1)
}

// Gives each suspect its closest vacancy, if any is close and isn't for one of the suspect's own
// values. A tie goes to the first.
fn pair(
  folder: Folder,
  suspects: [Size],
  vacancies: [Vacancy],
  values: Values = Map(),
  placeholder_edits: Size = typos.max_edits,
) -> List<Finding> {
  claim every each in result { each.problem is :near_miss(_) }

  var found = List<Finding>(), left = Set.of(suspects)
  for edits in 0..=typos.max_edits {
    if left.is_empty() or vacancies.is_empty() { break }

    var patterns = Patterns.new()
    for id, vacancy in vacancies {
      if vacancy.has_placeholder and edits > placeholder_edits { continue }
      pattern = vacancy.obligation.pattern
      if edits <= typos.allowed_edits(pattern) { patterns.add(pattern, id) }
    }

    for index in left.keys() {
      entry = folder.entries[index]
      close = patterns.within(entry.name, edits).sorted()
      own = values.get(index) else []
      id = close.first_where(each => could_fill(entry, own, vacancies[each].obligation))
        else continue
      wanted = vacancies[id].obligation
      found.push(Finding { path: folder.path_of(index), problem: :near_miss(wanted) })
      _ = left.swap_remove(index)
    }
  }

  found
}

// Whether renaming the entry could meet the obligation, and wouldn't take away its reason.
fn could_fill(entry: Entry, own: [Binding], wanted: Obligation) -> Bool {
  (wanted.kind is none or wanted.kind == entry.kind)
    and not wanted.pattern.fits(entry.name)
    and not own.any(binding => wanted.bindings.has(binding))
}
