// Finds the values that bring a pattern close to a name, without filling in each of them.
part of typos

// Some values of a placeholder, which are known by their positions.
pub type ValueTrie { trie: Trie }

pub fn ValueTrie.of(values: [Text]) -> ValueTrie {
  var filed = Trie.new()
  for id, value in values { filed.add(loose_tokens(:literal(value)), id) }
  ValueTrie { trie: filed }
}

// A capital sigma has two lowercase forms, and what's beside a value can decide which it gets.
fn loose(c: Char) -> Char {
  if c == 'ς' { 'σ' } else { c }
}

fn loose_tokens(part: Part) -> List<Token> {
  tokens_of(Pattern { parts: [part] }).map(token => match token {
    :char(c) => :char(loose(c))
    else => token
  })
}

// Returns the values of `placeholder` with which the name may be that many edits or fewer from the
// pattern. None is left out, but the caller has to try them with `is_close`. They come in groups
// like those of `Patterns.within`, and the values in a group have equally many characters.
//
// `slots` says which of `lists` has the values of this placeholder, and of any others.
pub fn values_within(
  pattern: Pattern,
  placeholder: Str,
  slots: Map<Text, Size>,
  edit lists: List<ValueTrie>,
  name: Str,
  edits: Size,
) -> List<List<Size>> {
  at = pattern.parts.find(:placeholder(placeholder)) else panic("the pattern has the placeholder")
  var search = Search.new(unicode.lower(name).char_list().map(loose))
  starts = search.spots_after(pattern.parts[..at], slots, edit lists, Spot { at: 0, edits })

  own = copy slots[placeholder]
  var groups = List<List<Size>>(), can_finish = Map<Spot, Bool>()
  for end in search.ends_from(edit lists[own].trie, starts) {
    if not can_finish.has(end.spot) {
      stops = search.spots_after(pattern.parts[at + 1..], slots, edit lists, end.spot)
      can_finish[end.spot] = stops.any(stop => search.can_stop(stop))
    }

    if can_finish[end.spot] { groups.push(lists[own].trie.ids(end.branch)) }
  }

  groups
}

// Returns where in the name these parts can end.
fn Search.spots_after(
  edit self,
  parts: [Part],
  slots: Map<Text, Size>,
  edit lists: List<ValueTrie>,
  start: Spot,
) -> List<Spot> {
  var spots: List<Spot> = [start]
  for part in parts {
    if spots.is_empty() { break }

    ends = if part is :placeholder(name) and slots.get(name) is some(list) {
      @ends_from(edit lists[list].trie, spots)
    } else {
      var only = Trie.new()
      only.add(loose_tokens(part), 0)
      @ends_from(edit only, spots)
    }

    spots = Set.of(ends.map(end => end.spot)).keys()
  }

  spots
}
