// The terms in checker.stet's claims, and their lemmas.
part of checker

// The rule's line and those inside it, apart from any in a choice.
spec fn lines_of(rule: Rule) -> [Int] {
  [rule.line] + if rule.contents is some(contents) { lines_in(contents) } else { [] }
}

spec fn lines_in(contents: Contents) -> [Int] {
  contents.clauses.flat_map(clause => lines_under(clause))
}

spec fn lines_under(clause: Clause) -> [Int] {
  match clause {
    :rule(rule) => lines_of(rule)
    :deep(deep) => [deep.line] + lines_in(deep.contents)
    :choice(_) => []
  }
}

// Whether these lines are known to have matches that weren't seen.
spec fn Checker.has_marked(self, lines: [Int], root: Str) -> Bool {
  every line in lines { @captures.is_marked(line, @bindings, root) }
}

// Whether the subfolder with this name is still to be listed.
spec fn Descent.will_list(self, folder: Str, name: Str) -> Bool {
  any path in @pending { path.bytes == folder.bytes + name.bytes + "/".bytes }
}

// Whether the last bindings give each of `borrows` a value that was really captured.
spec fn Checker.has_borrowed(self, borrows: [Borrow]) -> Bool {
  borrows.size <= @bindings.size and every i, borrow in borrows {
    at = @bindings.size - borrows.size + i
    @bindings[at].name == borrow.name
      and @captures.offers(borrow, @bindings[..at], @bindings[at].value)
  }
}

// The rules for one folder's entries, including those in its choices.
spec fn rules_in(clauses: [Clause]) -> [Rule] { clauses.flat_map(clause => rules_of(clause)) }

spec fn rules_of(clause: Clause) -> [Rule] {
  match clause {
    :rule(rule) => [rule]
    :choice(choice) => choice.alternatives.flat_map(each => rules_in(each.clauses))
    :deep(_) => []  // Its rules are in a match of their own, which has its own `check_clauses`.
  }
}

// Whether the rule would allow this name, if its placeholders had these values.
spec fn allows(rule: Rule, bindings: [Binding], values: [Binding], name: Str) -> Bool {
  rule.count.most != 0
    and none_empty(values)
    and keeps(values, bindings)
    and spells(rule.pattern.parts, values, name.bytes, 0)
}

spec fn may_fit(rule: Rule, bindings: [Binding], name: Str) -> Bool {
  any values: List<Binding> { allows(rule, bindings, values, name) }
}

// Whether `values` has captured values for some of the first borrows, and the next one has a gap.
spec fn is_in_doubt(
  known: Captures,
  borrows: [Borrow],
  bindings: [Binding],
  values: [Binding],
) -> Bool {
  borrow = borrows.first() else return false
  if known.may_hide(borrow, bindings) { return true }
  value = value_in(values, borrow.name) else return false
  known.offers(borrow, bindings, value)
    and is_in_doubt(known, borrows[1..], bindings + [Binding { name: borrow.name, value }], values)
}

// Whether the rule might allow this name, for a value that couldn't be read.
spec fn Checker.may_ask_for(self, rule: Rule, borrows: [Borrow], name: Str) -> Bool {
  any values: List<Binding> {
    allows(rule, @bindings, values, name) and is_in_doubt(@captures, borrows, @bindings, values)
  }
}

// Whether the outcome has as doubtful each entry that one of these rules may ask for.
spec fn Checker.sets_aside(self, folder: Folder, rules: [Rule], outcome: Outcome) -> Bool {
  every rule in rules {
    every index, entry in folder.entries {
      if @may_ask_for(rule, rule.borrows, entry.name) { outcome.doubtful.has(index) }
    }
  }
}

// Like `may_ask_for`, where the first borrow has this value and the gap comes later.
spec fn Checker.may_ask_with(self, rule: Rule, borrows: [Borrow], value: Text, name: Str) -> Bool {
  borrow = borrows.first() else return false
  any values: List<Binding> {
    allows(rule, @bindings, values, name)
      and value_in(values, borrow.name) == value
      and is_in_doubt(
        @captures,
        borrows[1..],
        @bindings + [Binding { name: borrow.name, value }],
        values,
      )
  }
}

proof fn still_in_doubt(
  earlier: Captures,
  later: Captures,
  borrows: [Borrow],
  bindings: [Binding],
  values: [Binding],
) {
  require later.has_all_of(earlier)
  claim if is_in_doubt(earlier, borrows, bindings, values) {
    is_in_doubt(later, borrows, bindings, values)
  }

  if borrows.first() is some(borrow) {
    spec value = value_in(values, borrow.name) else ""
    captures.still_offered(earlier, later, borrow, bindings, value)
    still_in_doubt(
      earlier,
      later,
      borrows[1..],
      bindings + [Binding { name: borrow.name, value }],
      values,
    )
  }
}

proof fn doubts_remain(before: Checker, after: Checker) {
  require after.bindings == before.bindings, after.captures.has_all_of(before.captures)
  claim every rule: Rule {
    every name: Text {
      if before.may_ask_for(rule, rule.borrows, name) {
        after.may_ask_for(rule, rule.borrows, name)
      }
    }
  }

  prove every rule: Rule {
    every values: List<Binding> {
      if is_in_doubt(before.captures, rule.borrows, before.bindings, values) {
        is_in_doubt(after.captures, rule.borrows, before.bindings, values)
      }
    }
  } by {
    still_in_doubt(before.captures, after.captures, rule.borrows, before.bindings, values)
  }
}

proof fn doubt_moves_in(
  before: Checker,
  after: Checker,
  rule: Rule,
  borrows: [Borrow],
  value: Text,
) {
  require borrows.size > 0, after.captures.has_all_of(before.captures)
  require after.bindings == before.bindings + [Binding { name: borrows[0].name, value }]
  claim every name: Text {
    if before.may_ask_with(rule, borrows, value, name) {
      after.may_ask_for(rule, borrows[1..], name)
    }
  }

  prove every values: List<Binding> {
    if keeps(values, before.bindings) and value_in(values, borrows[0].name) == value {
      keeps(values, after.bindings)
    }
  }

  prove every values: List<Binding> {
    if is_in_doubt(before.captures, borrows[1..], after.bindings, values) {
      is_in_doubt(after.captures, borrows[1..], after.bindings, values)
    }
  } by {
    still_in_doubt(before.captures, after.captures, borrows[1..], after.bindings, values)
  }
}

// The gap is in the first borrow, or else the name contains one of that borrow's values.
proof fn where_the_doubt_is(checker: Checker, rule: Rule, borrows: [Borrow]) {
  require borrows.size > 0, rule.borrows.has(borrows[0])
  claim every name: Text {
    if checker.may_ask_for(rule, borrows, name) {
      if checker.captures.may_hide(borrows[0], checker.bindings) {
        may_fit(rule, checker.bindings, name)
      } else {
        any value: Text {
          checker.captures.offers(borrows[0], checker.bindings, value)
            and name.bytes.contains(value.bytes)
            and checker.may_ask_with(rule, borrows, value, name)
        }
      }
    }
  }

  prove every name: Text {
    every values: List<Binding> {
      if allows(rule, checker.bindings, values, name) {
        value_in(values, borrows[0].name) is some(value) and name.bytes.contains(value.bytes)
      }
    }
  } by {
    patterns.pieces_appear(rule.pattern.parts, values, name.bytes, 0)
  }
}

proof fn one_more_borrowed(
  before: Checker,
  after: Checker,
  borrows: [Borrow],
  done: Int,
  value: Text,
) {
  require 0 <= done < borrows.size, before.has_borrowed(borrows[..done])
  require before.captures.offers(borrows[done], before.bindings, value)
  require after.captures.has_all_of(before.captures)
  require after.bindings == before.bindings + [Binding { name: borrows[done].name, value }]
  claim after.has_borrowed(borrows[..done + 1])
}
