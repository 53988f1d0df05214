// Walks a tree and holds it to a layout. It lists only the folders whose contents have rules.
part depths, mirrors, obligations, proofs/checker

import ./alternatives
import ./bans
import ./captures { Captures }
import ./contest { Contest }
import ./findings { Finding, Obligation, Problem, is_doubt, is_hint, is_violation }
import ./folder { Folder }
import ./layout {
  Amount, Borrow, Choice, Clause, Contents, Count, Deep, Filter, Layout, Rule, any_covers,
}
import ./near_misses { Finder, Glossary }
import ./outcome { Grip, Outcome, Matches }
import ./pattern as patterns { Binding, Part, Pattern, keeps, none_empty, spells, value_in }
import ./places { Places }
import ./report
import ./routes { Routes }
import ./scope
import ./sparse { Sweep }
import ./tree { Listing }
import ./vacancies { Vacancy }

// Returns the findings, sorted by path, with each one once. `names_per_entry` only affects the time
// that it takes, by deciding which lines are sparse.
pub fn check(
  layout: Layout,
  names_per_entry: Size = sparse.default_names_per_entry,
) -> List<Finding> {
  claim report.has_no_repeats(result)

  var checker = Checker { captures: Captures.new(layout.lookups), names_per_entry }
  var found = checker.check_folder("", tree.list(""), layout.top)

  // Where two lines list one folder, what the second puts in place can change the first one's
  // hints. So if there's anything to report, walk again, knowing every place from the start.
  if checker.places.came_late and not found.is_empty() {
    checker.captures = Captures.new(layout.lookups)
    checker.glossary = Glossary.new()
    found = checker.check_folder("", tree.list(""), layout.top)
  }

  bans.drop_leftovers(edit found)
  found.sort_by(finding => finding.path[..])
  report.distinct(found)
}

// A value stays the same throughout a match. So each method that walks claims that the lines which
// it checks start with its own bindings, that it leaves those as they were, and that it forgets
// nothing that was captured.
type Checker {
  captures: Captures,
  names_per_entry: Size,
  places: Places = Places.new(),
  glossary: Glossary = Glossary.new(),
  bindings: List<Binding> = [],  // the values within the current match, outermost first
  ignored: List<Filter> = [],    // those of the current folder and the ones above it
}

fn Checker.check_folder(
  edit self,
  path: Str,
  listing: Listing,
  contents: Contents,
) -> List<Finding> {
  claim @bindings == old @bindings and @captures.has_all_of(old @captures)
  claim before Checker.obligation(inner, _) { (old @bindings).is_prefix_of(inner.bindings) }
  claim if listing is :unreadable(_) {
    result.size == 1 and result[0].path == path and result[0].problem is :unreadable(_)
  }

  claim if listing is :unreadable(_) {
    @captures.has_same_values(old @captures) and @has_marked(lines_in(contents), ".")
  }

  match listing {
    :unreadable(reason) => {
      @record_gaps_in(contents)
      [Finding { path, problem: :unreadable(reason) }]
    }
    :entries(entries) => {
      outer_size = @ignored.size
      @ignored.extend(contents.ignored)
      folder = Folder.new(path, entries, @ignored)
      outcome = @check_clauses(folder, contents.clauses)
      @ignored.truncate(outer_size)
      @conclude(folder, outcome, contents.is_open)
    }
  }
}

// Returns all of a folder's findings, once its rules have been checked.
fn Checker.conclude(
  edit self,
  folder: Folder,
  take outcome: Outcome,
  is_open: Bool,
) -> List<Finding> {
  proved require outcome.is_honest()
  spec own = old outcome.findings
  spec strays = if is_open { [] } else { (old outcome).strays(folder) }

  // The rules' findings are kept, each stray gets one, and all the rest are near misses.
  claim own.is_prefix_of(result) and own.size + strays.size <= result.size
  claim folder.is_one_each(result[own.size..own.size + strays.size], strays)
  claim every each in result[own.size..own.size + strays.size] { is_violation(each) }
  claim every each in result[own.size + strays.size..] { each.problem is :near_miss(_) }

  // A closed folder never passes with an entry that's neither ignored nor named by a rule. A `**/`
  // can ignore entries of its own folder, or open it, and those are then overlooked.
  claim if not is_open and result.all(is_hint) {
    every entry in 0..folder.entries.size {
      folder.ignored.get(entry) != false
        or (old outcome).claimed.has(entry)
        or (old outcome).overlooked.has(entry)
    }
  }

  leftovers = if is_open { [] } else { outcome.leftovers(folder) }
  @places.finish(folder, outcome.placements)
  finder = Finder { folder, outcome, is_open, places: @places, captures: @captures }
  hints = finder.find(edit @glossary)
  var found = take outcome.findings
  found.append(leftovers)
  found.append(hints)
  found
}

fn Checker.check_clauses(edit self, folder: Folder, clauses: [Clause]) -> Outcome {
  claim @bindings == old @bindings and @captures.has_all_of(old @captures)
  claim before Checker.obligation(inner, _) { (old @bindings).is_prefix_of(inner.bindings) }
  claim (old self).sets_aside(folder, rules_in(clauses), result)
  claim result.is_honest()

  var outcome = Outcome {}
  for at, clause in clauses {
    invariant @bindings == old @bindings and @captures.has_all_of(old @captures)
    invariant outcome.is_honest()
    invariant every done in clauses[..at] { (old self).sets_aside(folder, rules_of(done), outcome) }

    proof doubts_remain(old self, self)
    match clause {
      :rule(rule) => @check_rule(folder, rule, edit outcome)
      :choice(choice) => {
        outcome.merge(@check_choice(folder, choice))

        // This shortens the search.
        prove every each in choice.alternatives {
          (old self).sets_aside(folder, rules_in(each.clauses), outcome)
        }
      }
      :deep(deep) => outcome.merge(@check_deep(folder, deep))
    }

    prove (old self).sets_aside(folder, rules_of(clause), outcome)
  }

  outcome
}

// Notes the entries that would count for the rule, given the right values in an unreadable folder.
fn place_unread(folder: Folder, rule: Rule, contest: Contest, edit places: Places) {
  if rule.count.is_forbidden() { return }

  for (index, placeholder) in contest.open_to_unread() {
    if rule.accepts(folder.entries[index].kind)
        and folder.is_eligible(index, rule.is_exact, rule.exceptions) {
      places.add_unread(folder, index, placeholder)
    }
  }
}

fn Checker.check_choice(edit self, folder: Folder, choice: Choice) -> Outcome {
  claim @bindings == old @bindings and @captures.has_all_of(old @captures)
  claim before Checker.obligation(inner, _) { (old @bindings).is_prefix_of(inner.bindings) }
  claim every each in choice.alternatives {
    (old self).sets_aside(folder, rules_in(each.clauses), result)
  }

  claim result.is_honest()

  var tried = List<Outcome>()
  for at, each in choice.alternatives {
    invariant @bindings == old @bindings and @captures.has_all_of(old @captures)
    invariant tried.size == at and every done in tried { done.is_honest() }
    invariant every i in 0..at {
      (old self).sets_aside(folder, rules_in(choice.alternatives[i].clauses), tried[i])
    }

    proof doubts_remain(old self, self)
    var outcome = @check_clauses(folder, each.clauses)
    bans.drop_leftovers(edit outcome.findings)
    tried.push(outcome)
  }

  alternatives.doubt_overlooked(edit tried)
  alternatives.settle(folder, choice, tried)
}

fn Checker.check_rule(edit self, folder: Folder, rule: Rule, edit outcome: Outcome) {
  claim @bindings == old @bindings and @captures.has_all_of(old @captures)
  claim before Checker.obligation(inner, _) { (old @bindings).is_prefix_of(inner.bindings) }
  claim outcome.follows(old outcome)
  claim (old self).sets_aside(folder, [rule], outcome)

  contest = Contest.new(folder, rule, @captures, @bindings)
  place_unread(folder, rule, contest, edit @places)
  var sweep: Sweep = if sparse.is_sparse(folder, rule, @captures, @bindings, @names_per_entry) {
    Sweep.of_sparse(rule, @obligation(rule))
  } else {
    :dense([])
  }

  @check_values(folder, rule, contest, rule.borrows, folder.all(), edit sweep, edit outcome)
  outcome.vacancies.append(sweep.into_vacancies())
}

// Checks the rule once for each combination of the values in `borrows`.
fn Checker.check_values(
  edit self,
  folder: Folder,
  rule: Rule,
  contest: Contest,
  borrows: [Borrow],
  among: [Size],  // the entries whose names contain the values so far
  edit sweep: Sweep,
  edit outcome: Outcome,
) {
  proved require borrows.size <= rule.borrows.size
  proved require borrows == rule.borrows[rule.borrows.size - borrows.size..]
  proved require @has_borrowed(rule.borrows[..rule.borrows.size - borrows.size])
  claim @bindings == old @bindings and @captures.has_all_of(old @captures)
  claim before Checker.obligation(inner, _) { (old @bindings).is_prefix_of(inner.bindings) }
  claim outcome.follows(old outcome)

  // An entry that might be for a value that couldn't be read is set aside, so it's never extra.
  claim every entry in among {
    if entry < folder.entries.size
        and (old self).may_ask_for(rule, borrows, folder.entries[entry].name) {
      outcome.doubtful.has(entry)
    }
  }

  // The doubt passes on to whatever this rule would have captured.
  claim if borrows.first() is some(first) and (old @captures).may_hide(first, @bindings) {
    @has_marked(lines_of(rule), ".") and outcome.findings.any(is_doubt)
  }

  [borrow, ..] = borrows else {
    vacancy = @check_obligation(folder, rule, contest, among, edit outcome)
    return sweep.record(@bindings, vacancy)
  }

  keep_empty = sweep.needs_every_value(borrows[1..], @captures)
  groups = @captures.groups(borrow, @bindings, folder, among, keep_empty)
  for at, group in groups {
    invariant every done in groups[..at] {
      every entry in done.entries {
        if entry < folder.entries.size
            and (old self).may_ask_with(rule, borrows, done.value, folder.entries[entry].name) {
          outcome.doubtful.has(entry)
        }
      }
    }

    @bindings.push(Binding { name: borrow.name, value: group.value })
    proof one_more_borrowed(
      old self,
      self,
      rule.borrows,
      rule.borrows.size - borrows.size,
      group.value,
    )
    proof doubt_moves_in(old self, self, rule, borrows, group.value)
    @check_values(folder, rule, contest, borrows[1..], group.entries, edit sweep, edit outcome)
    _ = @bindings.pop()
  }

  proof where_the_doubt_is(old self, rule, borrows)
  proof captures.still_offered(old @captures, @captures, borrow, @bindings, "")
  if @captures.has_gap(borrow, @bindings) { @report_gap(folder, rule, borrow, among, edit outcome) }
}

// Deals with the values of `borrow` that couldn't be read.
fn Checker.report_gap(
  edit self,
  folder: Folder,
  rule: Rule,
  borrow: Borrow,
  among: [Size],
  edit outcome: Outcome,
) {
  claim @bindings == old @bindings and @captures.has_all_of(old @captures)
  claim before Checker.obligation(inner, _) { (old @bindings).is_prefix_of(inner.bindings) }
  claim @captures.has_same_values(old @captures) and @has_marked(lines_of(rule), ".")
  claim outcome.findings.size == (old outcome.findings).size + 1
  claim outcome.findings.last()?.problem is some(:unknown_values(_, _))
  claim outcome.follows(old outcome)
  claim every entry in among {
    if entry < folder.entries.size and may_fit(rule, @bindings, folder.entries[entry].name) {
      outcome.doubtful.has(entry)
    }
  }

  // Any entry of the right shape may be for such a value.
  obligation = @obligation(rule)
  if not rule.count.is_forbidden() {
    outcome.doubtful.extend(
      among.filter(index => obligation.pattern.fits(folder.entries[index].name))
    )
  }

  outcome.report(folder.path + obligation.name(), :unknown_values(obligation, borrow.name))
  @record_gaps(rule)
}

// Notes that this rule, and those inside it, may have matches that weren't seen. Under a deep
// line, those are in or below the path `root`.
fn Checker.record_gaps(edit self, rule: Rule, root: Str = ".") {
  claim @bindings == old @bindings and @captures.has_all_of(old @captures)
  claim @captures.has_same_values(old @captures) and @has_marked(lines_of(rule), root)

  @captures.record_gap(rule.line, @bindings, root)
  if rule.contents is some(contents) { @record_gaps_in(contents, root) }
}

// Choices are left out, since nothing outside one can use what it captures.
fn Checker.record_gaps_in(edit self, contents: Contents, root: Str = ".") {
  claim @bindings == old @bindings and @captures.has_all_of(old @captures)
  claim @captures.has_same_values(old @captures) and @has_marked(lines_in(contents), root)

  for at, clause in contents.clauses {
    invariant every done in contents.clauses[..at] { @has_marked(lines_under(done), root) }

    match clause {
      :rule(rule) => @record_gaps(rule, root)
      :deep(deep) => @record_deep_gaps(deep, root)
      :choice(_) => {}
    }
  }
}
