// Decides which values an entry belongs to, where it fits a line for several: the longest ones.
import ./captures { Captures }
import ./folder { Folder }
import ./layout { Borrow, Rule }
import ./pattern { Binding, Pattern, length_of }

// For one line in one match, the length of the longest values that each entry fits for.
pub type Contest {
  known: Map<Size, Int> = Map(),
  unread: Map<Size, Int> = Map(),  // the same, for values that may be in an unreadable folder
}

// Whether an entry belongs to some values. It's in doubt if only unread ones could be longer.
pub type Standing = owned | in_doubt | lost

// This includes the values that enclosing folders have fixed, which add the same to every rival.
fn length(bindings: [Binding]) -> Int { bindings.sum(each => length_of(each.value)) }

pub fn Contest.new(folder: Folder, rule: Rule, captured: Captures, bindings: [Binding]) -> Contest {
  var contest = Contest {}
  if not rule.is_exact and not rule.borrows.is_empty() {
    contest.enter(folder, rule.pattern, captured, rule.borrows, bindings, [], folder.all())
  }

  contest
}

// The entry has to fit the line with these bindings.
pub fn Contest.standing(self, entry: Size, bindings: [Binding]) -> Standing {
  longest = @known.get(entry) else return :owned
  if length(bindings) < longest {
    :lost
  } else if @unread.get(entry) is some(rival) and rival > longest {
    :in_doubt
  } else {
    :owned
  }
}

// Enters each combination of the values in `borrows`, whether they were read or not.
fn Contest.enter(
  edit self,
  folder: Folder,
  pattern: Pattern,
  captured: Captures,
  borrows: [Borrow],
  bindings: [Binding],
  unread: [Text],  // the placeholders so far that stand for any value
  among: [Size],   // the entries whose names contain the values so far
) {
  if among.is_empty() { return }

  [borrow, ..] = borrows else return @measure(folder, pattern, bindings, unread, among)
  values = captured.values(borrow, bindings)
  for index, group in folder.group_by_value(among, values) {
    binding = Binding { name: borrow.name, value: values[index] }
    @enter(folder, pattern, captured, borrows[1..], bindings + [binding], unread, group)
  }

  if captured.has_gap(borrow, bindings) or captured.depends_on(borrow, unread) {
    @enter(folder, pattern, captured, borrows[1..], bindings, unread + [borrow.name], among)
  }
}

fn Contest.measure(
  edit self,
  folder: Folder,
  pattern: Pattern,
  bindings: [Binding],
  unread: [Text],
  among: [Size],
) {
  filled = pattern.fill(bindings)
  known_length = length(bindings)
  for entry in among {
    name = folder.entries[entry].name
    if not filled.fits(name) { continue }
    if unread.is_empty() {
      raise(edit @known, entry, known_length)
    } else {
      unread_length = filled.longest_values(unread, name) else panic("the name fits")
      raise(edit @unread, entry, known_length + unread_length)
    }
  }
}

fn raise(edit lengths: Map<Size, Int>, entry: Size, length: Int) {
  edit longest = lengths.get_or_insert(entry, length)
  longest = max(longest, length)
}
