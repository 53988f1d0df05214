// Applies the lines under a `**/` in each folder that it reaches.
part of checker

// One deep line's way through the tree. It's a list and not a recursion, so no tree is too deep.
data Descent {
  top: Text,                 // the path of the line's own folder
  pending: List<Text> = [],  // the folders that are still to be listed, with the next one last
  routes: Routes,            // empty unless the line is a mirror
  unsure: List<Text> = [],   // a mirror's path values that may have unread ones below them
}

// A folder's path from the line's own, as in `net/http` or `.`.
fn path_value(top: Str, path: Str) -> Text {
  if path == top { "." } else { path[top.size..path.size - 1] }
}

fn Descent.binding(self, deep: Deep, path: Str) -> Binding {
  Binding { name: deep.placeholder, value: path_value(@top, path) }
}

// The outcome is for the line's own folder, where other lines have a say too. It also has the
// findings of all the folders below.
fn Checker.check_deep(edit self, folder: Folder, deep: Deep) -> Outcome {
  claim @bindings == old @bindings and @captures.has_all_of(old @captures)
  claim before Checker.obligation(inner, _) { (old @bindings).is_prefix_of(inner.bindings) }
  claim result.is_honest()
  claim if deep.role is :ban { result.allows_nothing() }

  outer_size = @ignored.size
  @ignored.extend(deep.contents.ignored)
  own = Folder.new(folder.path, folder.entries, @ignored)
  paths = if deep.role is :mirror(borrow) { @captures.values(borrow, @bindings) } else { [] }
  var descent = Descent { top: folder.path, routes: Routes.new(paths, deep.exceptions) }
  var outcome = @visit(own, deep, edit descent)
  if deep.role is not :ban {
    let_off = own.all().filter(index => deep.contents.is_open or own.ignored[index])
    outcome.overlooked.extend(let_off.filter(index => not folder.ignored[index]))
  }

  while descent.pending.pop() is some(path) {
    invariant @bindings == old @bindings and @captures.has_all_of(old @captures)

    outcome.findings.append(@check_below(path, tree.list(path), deep, edit descent))
  }

  // These come last, or the mirror's lines would doubt what they captured at the known paths below.
  for root in descent.unsure { @record_deep_gaps(deep, root) }
  @ignored.truncate(outer_size)
  outcome
}

fn Checker.check_below(
  edit self,
  path: Str,
  listing: Listing,
  deep: Deep,
  edit descent: Descent,
) -> List<Finding> {
  claim @bindings == old @bindings and @captures.has_all_of(old @captures)
  claim before Checker.obligation(inner, _) { (old @bindings).is_prefix_of(inner.bindings) }

  // The folder is either unchecked, or all that the line enters from there is still to be listed.
  claim (old descent.pending).is_prefix_of(descent.pending)
  claim if listing is :unreadable(_) {
    result.size == 1 and result[0].path == path and result[0].problem is :unreadable(_)
  }

  claim if listing is :entries(entries) and deep.role is not :mirror(_) {
    every entry in entries {
      if entry.kind == :folder
          and not any_covers(old @ignored, entry.name, entry.kind)
          and not any_covers(deep.exceptions, entry.name, entry.kind) {
        descent.will_list(path, entry.name)
      }
    }
  }

  match listing {
    :unreadable(reason) => {
      @record_path(path, deep, descent)
      @record_deep_gaps(deep, path_value(descent.top, path))
      [Finding { path, problem: :unreadable(reason) }]
    }
    :entries(entries) => {
      folder = Folder.new(path, entries, @ignored)
      outcome = @visit(folder, deep, edit descent)
      if deep.role is :ban { return take outcome.findings }
      @conclude(folder, outcome, deep.contents.is_open)
    }
  }
}

// Checks one folder, and adds the ones to enter from there to the descent.
fn Checker.visit(edit self, folder: Folder, deep: Deep, edit descent: Descent) -> Outcome {
  claim @bindings == old @bindings and @captures.has_all_of(old @captures)
  claim before Checker.obligation(inner, _) { (old @bindings).is_prefix_of(inner.bindings) }
  claim result.is_honest()
  claim (old descent.pending).is_prefix_of(descent.pending)
  claim if deep.role is not :mirror(_) {
    every index, entry in folder.entries {
      if entry.kind == :folder
          and folder.ignored.get(index) == false
          and not any_covers(deep.exceptions, entry.name, entry.kind) {
        descent.will_list(folder.path, entry.name)
      }
    }
  }

  claim if deep.role is :ban { result.allows_nothing() }

  if deep.role is :mirror(_) { return @visit_mirror(folder, deep, edit descent) }

  @record_path(folder.path, deep, descent)
  var outcome = @check_at_path(folder, deep, descent.binding(deep, folder.path))
  for index, entry in reverse folder.entries {
    invariant outcome.is_honest() and (old descent.pending).is_prefix_of(descent.pending)
    invariant every done in index..folder.entries.size {
      if folder.entries[done].kind == :folder
          and folder.ignored.get(done) == false
          and not any_covers(
            deep.exceptions,
            folder.entries[done].name,
            folder.entries[done].kind,
          ) {
        descent.will_list(folder.path, folder.entries[done].name)
      }
    }

    if entry.kind == :folder and folder.is_eligible(index, is_exact: false, deep.exceptions) {
      descent.pending.push(folder.path_of(index))
      outcome.add_claim(
        index,
        if scope.is_hidden(deep.placeholder) { :wildcard } else { :placeholder },
      )
    }
  }

  if deep.role is :ban { bans.outcome_of(outcome) } else { outcome }
}

// Checks the lines under a deep one, in the match for this folder.
fn Checker.check_at_path(edit self, folder: Folder, deep: Deep, here: Binding) -> Outcome {
  claim @bindings == old @bindings and @captures.has_all_of(old @captures)
  claim before Checker.obligation(inner, _) { (old @bindings).is_prefix_of(inner.bindings) }
  claim result.is_honest()

  // Every line under it is checked with this folder's path as the value.
  claim before Checker.obligation(inner, _) {
    (old @bindings + [here]).is_prefix_of(inner.bindings)
  }

  @bindings.push(here)
  outcome = @check_clauses(folder, deep.contents.clauses)
  _ = @bindings.pop()
  outcome
}

fn Checker.record_path(edit self, path: Str, deep: Deep, descent: Descent) {
  claim @bindings == old @bindings and @captures.has_all_of(old @captures)

  @captures.record(deep.line, @bindings + [descent.binding(deep, path)])
}

fn Checker.record_deep_gaps(edit self, deep: Deep, root: Str) {
  claim @bindings == old @bindings and @captures.has_all_of(old @captures)
  claim @captures.has_same_values(old @captures)
  claim @has_marked([deep.line] + lines_in(deep.contents), root)

  @captures.record_gap(deep.line, @bindings, root)
  @record_gaps_in(deep.contents, root)
}
