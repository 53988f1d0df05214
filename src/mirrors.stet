// Applies the lines under a later `{dir**}/` at the paths that the first one captured.
part of checker

// Checks one folder of a mirror, and adds the ones to enter from there to the descent.
fn Checker.visit_mirror(edit self, folder: Folder, deep: Deep, edit descent: Descent) -> Outcome {
  claim @bindings == old @bindings and @captures.has_all_of(old @captures)
  claim before Checker.obligation(inner, _) { (old @bindings).is_prefix_of(inner.bindings) }
  claim result.is_honest()
  claim (old descent.pending).is_prefix_of(descent.pending)

  var outcome = @check_stop(folder, deep, edit descent)
  for name in descent.ways_from(folder.path) {
    path = "{folder.path}{name}/"
    value = descent.binding(deep, path)
    wanted = folder_obligation(deep, :literal(name), copy @bindings + [value])
    if folder.position_of(name) is some(index) {
      outcome.add_claim(index, :exact_name)
      kind = folder.entries[index].kind
      if kind == :folder {
        outcome.place([index], [value])
        descent.pending.push(path)
      } else {
        outcome.report(folder.path_of(index), :wrong_type(wanted, kind))
      }
    } else {
      found = @check_absent(path, deep, edit descent)
      is_unmet = found.any(finding => finding.problem is :missing(_, _))
      outcome.findings.append(found)
      outcome.vacancies.push(Vacancy { wanted: :name(wanted), is_unmet, has_placeholder: true })
    }
  }

  outcome
}

// Checks a folder that isn't there as an empty one, and likewise those on the routes below it.
fn Checker.check_absent(edit self, root: Str, deep: Deep, edit descent: Descent) -> List<Finding> {
  claim @bindings == old @bindings and @captures.has_all_of(old @captures)
  claim before Checker.obligation(inner, _) { (old @bindings).is_prefix_of(inner.bindings) }

  var found = List<Finding>(), pending: List<Text> = [root]
  while pending.pop() is some(path) {
    invariant @bindings == old @bindings and @captures.has_all_of(old @captures)

    outcome = @check_stop(Folder.new(path, [], []), deep, edit descent)
    found.append(take outcome.findings)
    pending.append(descent.ways_from(path).map(name => "{path}{name}/"))
  }

  found
}

// The lines don't apply in a folder that's only on the way to a captured path.
fn Checker.check_stop(edit self, folder: Folder, deep: Deep, edit descent: Descent) -> Outcome {
  claim @bindings == old @bindings and @captures.has_all_of(old @captures)
  claim before Checker.obligation(inner, _) { (old @bindings).is_prefix_of(inner.bindings) }
  claim result.is_honest()

  here = descent.binding(deep, folder.path)
  is_captured = descent.routes.ends.has(here.value)
  var outcome = if is_captured { @check_at_path(folder, deep, here) } else { Outcome {} }
  if deep.role is :mirror(borrow) and @captures.has_gap(borrow, @bindings + [here]) {
    // In the mirror's own folder, even a file in a folder's place can sway a choice around it.
    outcome.merge(
      @report_unread_paths(folder, deep, only_folders: is_captured and here.value != ".")
    )
    descent.unsure.push(here.value)
  }

  outcome
}

// Deals with a folder whose original couldn't be listed, so that more paths may lead through it.
fn Checker.report_unread_paths(
  edit self,
  folder: Folder,
  deep: Deep,
  only_folders: Bool,
) -> Outcome {
  claim @bindings == old @bindings and identical(@captures, old @captures)
  claim result.is_honest()

  var outcome = Outcome {}
  for index, entry in folder.entries {
    may_lead_on = entry.kind == :folder and not any_covers(deep.exceptions, entry.name, :folder)
    if may_lead_on { @places.add_unread(folder, index, deep.placeholder) }
    if may_lead_on or not only_folders { outcome.doubtful.add(index) }
  }

  wanted = folder_obligation(deep, :placeholder("{deep.placeholder}**"), @bindings)
  outcome.report(folder.path + wanted.name(), :unknown_values(wanted, deep.placeholder))
  outcome
}

fn folder_obligation(deep: Deep, name: Part, bindings: [Binding]) -> Obligation {
  count = Count { least: 0, most: 1 }
  Obligation { line: deep.line, pattern: Pattern { parts: [name] }, kind: :folder, count, bindings }
}

fn Descent.ways_from(self, path: Str) -> List<Text> { @routes.next(path_value(@top, path)) }
