// Decides which values an entry belongs to, where it fits a line for several: the longest ones.
part proofs/contest

import ./captures { Captures }
import ./folder { Folder }
import ./layout { Borrow, Rule }
import ./pattern { Binding, Pattern, keeps, length_of, none_empty, spells }

// For one line in one match, the length of the longest values that each entry fits for.
pub type Contest {
  is_exact: Bool,  // An exact name belongs to all the values that spell it.
  known: Map<Size, Int> = Map(),
  // the same, by each placeholder whose value may be in an unreadable folder
  unread: Map<Text, Map<Size, Int>> = Map(),
}

// Whether an entry belongs to some values. It's in doubt if only unread ones could be longer.
pub type Standing = owned | in_doubt | lost

// This includes the values that enclosing folders have fixed, which add the same to every rival.
pub fn length(bindings: [Binding]) -> Int { bindings.sum(each => length_of(each.value)) }

pub fn Contest.new(folder: Folder, rule: Rule, captures: Captures, bindings: [Binding]) -> Contest {
  // An entry is lost to any values that are shorter than some others that it fits the line for.
  claim if not rule.is_exact and not rule.borrows.is_empty() {
    every entry in 0..folder.entries.size {
      every rival: List<Binding> {
        if is_rival(
          rule.pattern,
          captures,
          rule.borrows,
          bindings,
          rival,
          folder.entries[entry].name,
        ) {
          every own: List<Binding> {
            if length(own) < length(rival) { result.standing(entry, own) == :lost }
          }
        }
      }
    }
  }

  // An exact name has no rivals, and is only entered to find what unread values could have.
  var contest = Contest { is_exact: rule.is_exact }
  if rule.borrows.any(borrow => not rule.is_exact or captures.has_any_gap(borrow)) {
    contest.enter(folder, rule.pattern, captures, rule.borrows, bindings, [], folder.all())
  }

  contest
}

// The entry has to fit the line with these bindings.
pub fn Contest.standing(self, entry: Size, bindings: [Binding]) -> Standing {
  if @is_exact { return :owned }

  longest = @known.get(entry) else return :owned
  if length(bindings) < longest {
    :lost
  } else if @unread.any((_, lengths) => lengths.get(entry) is some(rival) and rival > longest) {
    :in_doubt
  } else {
    :owned
  }
}

// Returns each entry that an unread value could win, with that value's placeholder.
pub fn Contest.open_to_unread(self) -> List<(Size, Text)> {
  var open = List<(Size, Text)>()
  for placeholder, lengths in @unread {
    for entry, rival in lengths {
      if @known.get(entry) is not some(longest) or rival > longest {
        open.push((entry, placeholder))
      }
    }
  }

  open
}

// Enters each combination of the values in `borrows`, whether they were read or not.
fn Contest.enter(
  edit self,
  folder: Folder,
  pattern: Pattern,
  captures: Captures,
  borrows: [Borrow],
  bindings: [Binding],
  unread: [Text],  // the placeholders so far that stand for any value
  among: [Size],   // the entries whose names contain the values so far
) {
  claim @keeps_lengths(old self)
  claim if unread.is_empty() {
    @has_rivals(folder, pattern, captures, borrows, bindings, among)
  }

  if among.is_empty() { return }

  [borrow, ..] = borrows else return @measure(folder, pattern, bindings, unread, among)
  groups = captures.groups(borrow, bindings, folder, among, keep_empty: false)
  for at, group in groups {
    invariant if unread.is_empty() {
      every done in groups[..at] {
        @has_rivals(
          folder,
          pattern,
          captures,
          borrows[1..],
          bindings + [Binding { name: borrow.name, value: done.value }],
          done.entries,
        )
      }
    }

    binding = Binding { name: borrow.name, value: group.value }
    @enter(folder, pattern, captures, borrows[1..], bindings + [binding], unread, group.entries)
  }

  prove if unread.is_empty() {
    @has_rivals(folder, pattern, captures, borrows, bindings, among)
  }

  if captures.has_gap(borrow, bindings) or captures.depends_on(borrow, unread) {
    @enter(folder, pattern, captures, borrows[1..], bindings, unread + [borrow.name], among)
  }
}

fn Contest.measure(
  edit self,
  folder: Folder,
  pattern: Pattern,
  bindings: [Binding],
  unread: [Text],
  among: [Size],
) {
  claim @keeps_lengths(old self)
  claim every entry in among {
    if unread.is_empty()
        and entry < folder.entries.size
        and fits_with(pattern, bindings, folder.entries[entry].name) {
      @reaches(entry, length(bindings))
    }
  }

  filled = pattern.fill(bindings)
  known_length = length(bindings)
  for at, entry in among {
    invariant @keeps_lengths(old self)
    invariant every done in among[..at] {
      if unread.is_empty()
          and done < folder.entries.size
          and fits_with(pattern, bindings, folder.entries[done].name) {
        @reaches(done, known_length)
      }
    }

    name = folder.entries[entry].name
    if not filled.fits(name) { continue }
    if unread.is_empty() {
      raise(edit @known, entry, known_length)
    } else {
      unread_length = filled.longest_values(unread, name) else panic("the name fits")
      for placeholder in unread {
        raise(edit @unread.get_or_insert(placeholder, Map()), entry, known_length + unread_length)
      }
    }
  }
}

fn raise(edit lengths: Map<Size, Int>, entry: Size, length: Int) {
  edit longest = lengths.get_or_insert(entry, length)
  longest = max(longest, length)
}
