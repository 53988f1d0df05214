// Holds a folder's entries to one line, once all that the line borrows has a value.
part of checker

fn Checker.obligation(self, rule: Rule) -> Obligation {
  claim result.pattern.is_filled_from(rule.pattern, @bindings)

  Obligation {
    line: rule.line,
    pattern: rule.pattern.fill(@bindings),
    kind: rule.kind,
    count: rule.count,
    bindings: @bindings,
  }
}

// Returns a vacancy if there's room for another entry.
fn Checker.check_obligation(
  edit self,
  folder: Folder,
  rule: Rule,
  contest: Contest,
  among: [Size],
  edit outcome: Outcome,
) -> Vacancy? {
  // Only this calls anything missing, so nothing is missing for a value that couldn't be read.
  proved require @has_borrowed(rule.borrows)
  claim @bindings == old @bindings and @captures.has_all_of(old @captures)
  claim before Checker.obligation(inner, _) { (old @bindings).is_prefix_of(inner.bindings) }
  claim outcome.follows(old outcome)

  obligation = @obligation(rule)
  if obligation.is_lifted_by(rule.exceptions) { return none }

  named = Named.by(obligation, folder, rule, contest, among)
  if rule.count.is_forbidden() {
    forbid(folder, obligation, named.matches, edit outcome)
    return none
  }

  // The name is taken, so the entry isn't also missing.
  if obligation.pattern.exact_name() is not none and named.wrong_kinds is [index] {
    outcome.add_claim(index, :exact_name)
    outcome.report(folder.path_of(index), :wrong_type(obligation, folder.entries[index].kind))
    return none
  }

  claim_entries(obligation, named, edit outcome)
  @check_matches(folder, rule, obligation.pattern, named, edit outcome)

  owned = named.owned()
  amount = rule.count.compare(certain: owned.size, possible: named.matches.size)
  report_count(folder, obligation, amount, owned, edit outcome)
  if amount != :too_many {
    outcome.place(owned, @bindings.last_items(rule.borrows.size))
  }

  if not rule.count.has_room(owned.size) { return none }
  has_placeholder = rule.pattern.has_placeholder()
  Vacancy { wanted: :name(obligation), is_unmet: amount == :too_few, has_placeholder }
}

// The entries whose names fit an obligation, less those that belong to longer values.
data Named {
  matches: List<Size> = [],      // those of the right kind
  in_doubt: Set<Size> = Set(),   // the matches that may belong to longer, unread values
  wrong_kinds: List<Size> = [],  // the rest
}

fn Named.by(
  obligation: Obligation,
  folder: Folder,
  rule: Rule,
  contest: Contest,
  among: [Size],
) -> Named {
  var named = Named {}
  for index in folder.select(obligation.pattern, among, rule.exceptions) {
    standing = contest.standing(index, obligation.bindings)
    if standing == :lost { continue }
    if rule.accepts(folder.entries[index].kind) {
      named.matches.push(index)
      if standing == :in_doubt { named.in_doubt.add(index) }
    } else {
      named.wrong_kinds.push(index)
    }
  }

  named
}

fn Named.owned(self) -> List<Size> { @matches.filter(index => not @in_doubt.has(index)) }

fn forbid(folder: Folder, obligation: Obligation, entries: [Size], edit outcome: Outcome) {
  claim outcome.follows(old outcome)

  for index in entries {
    outcome.report(folder.path_of(index), :forbidden(obligation))
    outcome.forbidden.add(index)
  }
}

// Notes which entries count for the obligation, and which would but for their kind.
fn claim_entries(obligation: Obligation, named: Named, edit outcome: Outcome) {
  claim outcome.follows(old outcome)

  pattern = obligation.pattern
  for index in named.matches { outcome.add_claim(index, grip(pattern)) }
  for index in named.wrong_kinds { _ = outcome.wrong_kinds.get_or_insert(index, obligation) }
  if pattern.has_placeholder() {
    outcome.capturing.push(Matches { pattern, entries: named.matches })
  }
}

fn grip(pattern: Pattern) -> Grip {
  if pattern.exact_name() is not none {
    :exact_name
  } else if pattern.has_placeholder() {
    :placeholder
  } else {
    :wildcard
  }
}

fn report_count(
  folder: Folder,
  obligation: Obligation,
  amount: Amount,
  owned: [Size],
  edit outcome: Outcome,
) {
  claim outcome.follows(old outcome)

  problem: Problem = match amount {
    :enough => return
    :too_few => :missing(obligation, owned.size)
    :too_many => :too_many(obligation, owned.map(index => copy folder.entries[index].name))
  }

  outcome.report(folder.path + obligation.name(), problem)
}

// Captures from each match and looks inside it, unless it's in doubt.
fn Checker.check_matches(
  edit self,
  folder: Folder,
  rule: Rule,
  pattern: Pattern,
  named: Named,
  edit outcome: Outcome,
) {
  proved require pattern.is_filled_from(rule.pattern, @bindings)
  claim @bindings == old @bindings and @captures.has_all_of(old @captures)
  claim before Checker.obligation(inner, _) { (old @bindings).is_prefix_of(inner.bindings) }
  claim outcome.follows(old outcome)

  for index in named.matches {
    invariant outcome.follows(old outcome)

    if named.in_doubt.has(index) {
      @record_doubt(rule, pattern, folder.entries[index].name)
    } else {
      outcome.findings.append(@check_match(folder, index, rule, pattern))
    }
  }
}

// Binds the placeholders to an entry's name, and checks what the entry holds.
fn Checker.check_match(
  edit self,
  folder: Folder,
  index: Size,
  rule: Rule,
  pattern: Pattern,
) -> List<Finding> {
  proved require pattern.is_filled_from(rule.pattern, @bindings)
  claim @bindings == old @bindings and @captures.has_all_of(old @captures)
  claim before Checker.obligation(inner, _) { (old @bindings).is_prefix_of(inner.bindings) }

  // Every line inside the entry is checked with values that spell the entry's name.
  claim before Checker.obligation(inner, _) {
    spells(rule.pattern.parts, inner.bindings, folder.entries[index].name.bytes, 0)
  }

  outer_size = @bindings.size
  @bind(rule, pattern, folder.entries[index].name)
  @captures.record(rule.line, @bindings)

  var found = List<Finding>()
  if rule.contents is some(contents) {
    path = folder.path_of(index)
    found = @check_folder(path, tree.list(path), contents)
  }

  @bindings.truncate(outer_size)
  found
}

// Notes that what an entry would capture is unread, since it may belong to other values.
fn Checker.record_doubt(edit self, rule: Rule, pattern: Pattern, name: Str) {
  proved require pattern.is_filled_from(rule.pattern, @bindings)
  claim @bindings == old @bindings and @captures.has_all_of(old @captures)
  claim @captures.has_same_values(old @captures)

  outer_size = @bindings.size
  @bind(rule, pattern, name)
  @record_gaps(rule)
  @bindings.truncate(outer_size)
}

// Adds the values that a name gives. `pattern` is the rule's, with the earlier values filled in.
fn Checker.bind(edit self, rule: Rule, pattern: Pattern, name: Str) {
  proved require pattern.is_filled_from(rule.pattern, @bindings)
  claim (old @bindings).is_prefix_of(@bindings)
  claim every later: List<Binding> {
    if @bindings.is_prefix_of(later) { spells(rule.pattern.parts, later, name.bytes, 0) }
  }

  captured = pattern.capture(name) else panic("the name fits")
  spec own = captured
  @bindings.append(captured)
  if pattern.has_wildcard() {
    @bindings.push(Binding { name: scope.wildcard_name(rule.line), value: name })
  }

  prove every later: List<Binding> {
    if @bindings.is_prefix_of(later) { spells(rule.pattern.parts, later, name.bytes, 0) }
  } by {
    patterns.still_spells(pattern.parts, own, later, name.bytes, 0)
  }
}
