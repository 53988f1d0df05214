// Points out the entries of a folder that were probably meant to have a name that's asked for.
part sparse_hints

import ./captures { Captures, Query }
import ./contest { length }
import ./findings { Finding, Obligation }
import ./folder { Folder }
import ./layout { Borrow }
import ./outcome { Outcome }
import ./pattern { Binding, Pattern, length_of }
import ./places { Place, Places }
import ./sparse { SparseLine }
import ./tree { Entry }
import ./typos { Patterns }
import ./vacancies { Vacancy }

// How the check left an entry that may be a slip. One that breaks no rule is only suspected if
// something is missing. part1.c, which a placeholder captured, isn't a slip for its neighbor's
// part2.h, so for such an entry a name with a placeholder has to be within one edit.
table Status | needs_unmet: Bool | placeholder_edits: Size {
  unwanted   | false             | typos.max_edits
  tolerated  | true              | typos.max_edits
  captured   | true              | 1
}

// What narrows an entry's search: the placeholders for which it has to keep its own values, and the
// lines of the choices that picked an alternative where it's in place.
data Limits { placeholders: List<Text>, choices: List<Int> }

// Entries with the same limits share a search.
type Suspects = Map<Limits, List<Size>>

// Whether following this hint wouldn't take the entry from its own values and give it to another.
spec fn keeps_its_place(hint: Finding, places: Places) -> Bool {
  hint.problem is :near_miss(wanted)
    and every value in wanted.bindings { not places.rules_out(hint.path, value) }
}

// A folder whose lines have all been checked, and what the walk has learned so far.
pub data Finder {
  folder: read Folder,
  outcome: read Outcome,
  is_open: Bool,
  places: read Places,
  captures: read Captures,
}

pub fn Finder.find(self, edit glossary: Glossary) -> List<Finding> {
  claim every each in result { each.problem is :near_miss(_) }
  claim every each in result { keeps_its_place(each, @places) }

  if @outcome.vacancies.is_empty() { return [] }

  var found = List<Finding>()
  for status, suspects in @suspects() { found.append(@pair(status, suspects, edit glossary)) }
  found
}

fn Finder.suspects(self) -> Map<Status, Suspects> {
  won_choices = places.won_choices(@outcome.placements)
  var all = Map<Status, Suspects>()
  for index in 0..@folder.entries.size {
    status = @status_of(index) else continue
    placeholders = @places.at(@folder.path_of(index)).placeholders
    limits = Limits { placeholders, choices: won_choices.get(index) else [] }
    all.get_or_insert(status, Map()).get_or_insert(limits, []).push(index)
  }

  all
}

// An entry that has a line's exact name isn't suspected.
fn Finder.status_of(self, index: Size) -> Status? {
  match @outcome.claimed.get(index) {
    some(:exact_name) => none
    some(:placeholder) => :captured
    some(:wildcard) => :tolerated
    none if @is_open or not @outcome.is_left_over(@folder, index) => :tolerated
    none => :unwanted
  }
}

// Gives each suspect the closest vacancy that it could fill, if any is close.
fn Finder.pair(self, status: Status, suspects: Suspects, edit glossary: Glossary) -> List<Finding> {
  claim every each in result { each.problem is :near_miss(_) }
  claim every each in result { keeps_its_place(each, @places) }

  ranked = by_preference(@outcome.vacancies, status)
  if ranked.is_empty() { return [] }

  given = if status == :captured { @values_given() } else { Map() }
  var found = List<Finding>()
  for limits, group in suspects {
    var left = Set.of(group)
    for edits in 0..=typos.max_edits {
      if left.is_empty() { break }

      var names = Names.of(ranked, status, limits, edits)
      for index in left.keys() {
        path = @folder.path_of(index)
        own = given.get(index) else []
        suspect = Suspect { entry: @folder.entries[index], place: @places.at(path), own }
        wanted = names.closest(ranked, suspect, edits, @captures, edit glossary) else continue
        found.push(Finding { path, problem: :near_miss(wanted) })
        _ = left.swap_remove(index)
      }
    }
  }

  found
}

// By entry, the values that were captured from it.
fn Finder.values_given(self) -> Map<Size, List<Binding>> {
  var given = Map<Size, List<Binding>>()
  for matches in @outcome.capturing {
    for index in matches.entries {
      values = matches.pattern.capture(@folder.entries[index].name) else panic("the name fits")
      given.get_or_insert(index, []).append(values)
    }
  }

  given
}

// Of one line's equally close names, the lowest rank wins: the longest values, and then the first.
// `by_preference` sorts listed names by it, and `Hunt.best` picks among a sparse line's by it.
fn rank(wanted: Obligation, position: Size) -> (Int, Size) { (-length(wanted.bindings), position) }

// Returns the vacancies that such an entry may be a slip for, by their line and then by `rank`.
fn by_preference(vacancies: [Vacancy], status: Status) -> List<read Vacancy> {
  var lines = Map<Int, Size>(), keys = List<(Size, (Int, Size))>()
  for id, vacancy in vacancies {
    if status.needs_unmet and not vacancy.is_unmet { continue }
    wanted = vacancy.obligation()
    keys.push((lines.get_or_insert(wanted.line, id), rank(wanted, id)))
  }

  var ranked = List<read Vacancy>()
  for (_, (_, id)) in keys.sorted() { ranked.push(vacancies[id]) }
  ranked
}

// Returns the lowest id that will do. Each group is in order, so most of a large tie isn't tried.
fn first_of(groups: [List<Size>], will_do: fn(Size) -> Bool) -> Size? {
  var first: Size? = none
  for group in groups {
    for id in group {
      if first is some(best) and id >= best { break }
      if will_do(id) { first = id }
    }
  }

  first
}

// `own` has the values that were captured from the entry.
data Suspect { entry: read Entry, place: Place, own: [Binding] }

// Whether renaming the entry could meet the obligation, without robbing another value or taking
// away the obligation's reason. part1.c isn't a slip for part1.h, if it's why that's asked for.
fn Suspect.could_fill(self, wanted: Obligation) -> Bool {
  (wanted.kind is none or wanted.kind == @entry.kind)
    and not wanted.pattern.fits(@entry.name)
    and wanted.bindings.all(binding => @place.allows(binding))
    and not @own.any(binding => wanted.bindings.has(binding))
}

// Vacancies, filed under their values for some placeholders. A search only opens an entry's own
// values, so a correct file spends no time on its neighbors' names, however alike they are.
data Names {
  here: Patterns = Patterns.new(),
  by_value: Map<Binding, Names> = Map(),
  sparse: List<Size> = [],  // those of sparse lines, which aren't filed
}

// Files the vacancies that can be this many edits from a slip with these limits.
fn Names.of(vacancies: [read Vacancy], status: Status, limits: Limits, edits: Size) -> Names {
  var names = Names {}
  for id, vacancy in vacancies {
    if vacancy.lost_choices.any(line => limits.choices.has(line)) { continue }
    if vacancy.has_placeholder and edits > status.placeholder_edits { continue }
    match vacancy.wanted {
      :any_of(_) => names.sparse.push(id)
      :name(wanted) => if edits <= typos.allowed_edits(wanted.pattern) {
        values = wanted.bindings.filter(each => limits.placeholders.has(each.name))
        names.add(values, wanted.pattern, id)
      }
    }
  }

  names
}

fn Names.add(edit self, values: [Binding], pattern: Pattern, id: Size) {
  [first, ..] = values else return @here.add(pattern, id)
  @by_value.get_or_insert(first, Names {}).add(values[1..], pattern, id)
}

// Returns the first of the vacancies that's this close to the suspect, and that it could fill.
fn Names.closest(
  edit self,
  vacancies: [read Vacancy],
  suspect: Suspect,
  edits: Size,
  captures: Captures,
  edit glossary: Glossary,
) -> Obligation? {
  claim if result is some(wanted) { suspect.could_fill(wanted) }

  close = @within(suspect.place.values, suspect.entry.name, edits)
  listed = first_of(close, id => suspect.could_fill(vacancies[id].obligation()))
  for id in @sparse {
    if listed is some(first) and first < id { break }

    :any_of(line) = vacancies[id].wanted else panic("it was filed as a sparse line")
    hunt = Hunt { suspect, edits, line, captures }
    if hunt.best(line.unfilled, line.borrows, edit glossary) is some(wanted) { return wanted }
  }

  vacancies[try listed].obligation()
}

// Returns the ids that are close to the name, and are filed under none but these values.
fn Names.within(edit self, values: [Binding], name: Str, edits: Size) -> List<List<Size>> {
  var ids = @here.within(name, edits)
  for value in values {
    if edit @by_value.get(value) is some(inner) { ids.append(inner.within(values, name, edits)) }
  }

  ids
}
