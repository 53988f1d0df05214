// Applies the lines under a later `{dir**}/` at the paths that the first one captured.
part of checker

// Checks one folder of a mirror, and adds the ones to enter from there to the descent.
fn Checker.visit_mirror(edit self, folder: Folder, deep: Deep, edit descent: Descent) -> Outcome {
  var outcome = @check_stop(folder, deep, descent)
  for name in descent.ways_from(folder.path) {
    path = "{folder.path}{name}/"
    value = descent.binding(deep, path)
    wanted = Obligation {
      line: deep.line,
      pattern: Pattern { parts: [:literal(name)] },
      kind: :folder,
      count: Count { least: 0, most: 1 },
      bindings: @bindings + [value],
    }

    if folder.position_of(name) is some(index) {
      outcome.add_claim(index, :exact_name)
      kind = folder.entries[index].kind
      if kind == :folder {
        @places.add(folder, index, value)
        descent.pending.push(path)
      } else {
        outcome.report(folder.path_of(index), :wrong_type(wanted, kind))
      }
    } else {
      found = @check_absent(path, deep, descent)
      is_unmet = found.any(finding => finding.problem is :missing(_, _))
      outcome.findings.append(found)
      outcome.vacancies.push(Vacancy { obligation: wanted, is_unmet, has_placeholder: true })
    }
  }

  outcome
}

// Checks a folder that isn't there as an empty one, and likewise those on the routes below it.
fn Checker.check_absent(edit self, root: Str, deep: Deep, descent: Descent) -> List<Finding> {
  var found = List<Finding>(), pending: List<Text> = [root]
  while pending.pop() is some(path) {
    outcome = @check_stop(Folder.new(path, [], []), deep, descent)
    found.append(take outcome.findings)
    pending.append(descent.ways_from(path).map(name => "{path}{name}/"))
  }

  found
}

// The lines don't apply in a folder that's only on the way to a captured path.
fn Checker.check_stop(edit self, folder: Folder, deep: Deep, descent: Descent) -> Outcome {
  is_captured = descent.routes.ends.has(path_value(descent.top, folder.path))
  if is_captured { @check_at_path(folder, deep, descent) } else { Outcome {} }
}

fn Descent.ways_from(self, path: Str) -> List<Text> { @routes.next(path_value(@top, path)) }
