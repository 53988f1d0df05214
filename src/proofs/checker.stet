// The terms in checker.stet's claims, and their lemmas.
part of checker

// The rule's line and those inside it, apart from any in a choice.
spec fn lines_of(rule: Rule) -> [Int] {
  [rule.line] + if rule.contents is some(contents) { lines_in(contents) } else { [] }
}

spec fn lines_in(contents: Contents) -> [Int] {
  contents.clauses.flat_map(clause => if clause is :rule(rule) { lines_of(rule) } else { [] })
}

// Whether these lines are known to have matches that weren't seen.
spec fn Checker.has_marked(self, lines: [Int]) -> Bool {
  every line in lines { @captures.is_marked(line, @bindings) }
}

// Whether the last bindings give each of `borrows` a value that was really captured.
spec fn Checker.has_borrowed(self, borrows: [Borrow]) -> Bool {
  borrows.size <= @bindings.size and every i, borrow in borrows {
    at = @bindings.size - borrows.size + i
    @bindings[at].name == borrow.name
      and @captures.offers(borrow, @bindings[..at], @bindings[at].value)
  }
}

proof fn one_more_borrowed(
  before: Checker,
  after: Checker,
  borrows: [Borrow],
  done: Int,
  value: Text,
) {
  require 0 <= done < borrows.size, before.has_borrowed(borrows[..done])
  require before.captures.offers(borrows[done], before.bindings, value)
  require after.captures.has_all_of(before.captures)
  require after.bindings == before.bindings + [Binding { name: borrows[done].name, value }]
  claim after.has_borrowed(borrows[..done + 1])

  spec first = before.bindings.size - done
  prove every i in 0..done + 1 {
    after.captures.offers(borrows[i], after.bindings[..first + i], after.bindings[first + i].value)
  } by {
    prove after.bindings[..first + i] == before.bindings[..first + i]
    prove before.bindings[..first + done] == before.bindings
    captures.still_offered(
      before.captures,
      after.captures,
      borrows[i],
      before.bindings[..first + i],
      after.bindings[first + i].value,
    )
  }
}
