// Compares the checker with a slow model, which tries every value for every placeholder.
import glob
import ./findings
import ./helpers { findings_of, is_within, violations }
import ./samples { Batch, Block, Deep, Item, Named, Sample }

// The placeholders' values, and for each enclosing line's id, the path that it matched.
type Match = Map<Text, Text>

data Model {
  sample: Sample,
  matches: List<(Int, Match)> = [],
  ignored: List<Text> = [],
  // by path and placeholder, the values it's in place for
  placed: Map<(Text, Text), Set<Text>> = Map(),
  reached: Set<Text> = Set(),  // the folders that a deep line went to
}

// `source` is the line and the values that the report gives, if it gives any. So two violations are
// equal just when they'd be printed alike.
data Violation {
  summary: Text,
  source: Text = "",
  stray: Text? = none,  // the entry, if its only fault is that no line allows it
}

data Result {
  violations: Set<Violation> = Set(),
  named: Set<Text> = Set(),
  banned: Set<Text> = Set(),
  outlawed: Set<Text> = Set(),     // what a ban forbids, here or below
  let_off: Set<Text> = Set(),      // by `...` or `ignore` under a deep line
  mistyped: List<Violation> = [],  // what to call an entry of the wrong kind, if it's left over
  spelled: Set<Text> = Set(),      // the paths that an exact name asks for
  captured: Set<Text> = Set(),
  placed: Set<Text> = Set(),
  gave: Set<(Text, Text, Text)> = Set(),  // a path, a placeholder and the value that it captured
  openings: List<Opening> = [],
  suspects: List<Suspect> = [],  // from the folders that are finished
}

// A name that has room for another entry, though not for one of the paths in `barred`.
data Opening { line: Named, values: Match, is_missing: Bool, barred: Set<Text> = Set() }

// An entry, and the edits to each opening that it's close to.
data Suspect { path: Text, close: List<(Int, Opening)> }

fn agree(a: Match, b: Match) -> Bool { a.all((key, value) => (b.get(key) else value) == value) }

fn fill(pattern: Str, values: Match) -> Text {
  var filled = "{pattern}"
  for key, value in values { filled = filled.replace(key, value) }
  filled
}

fn Model.with_every_value(self, start: Match, placeholders: [Text]) -> List<Match> {
  var all: List<Match> = [start]
  for placeholder in placeholders {
    var longer = List<Match>()
    for each in all {
      for value in @sample.names {
        longer.push(
          Map.of_pairs(each.map((k, v) => (copy k, copy v)) + [(copy placeholder, copy value)])
        )
      }
    }

    all = longer
  }

  all
}

fn Model.children(self, folder: Str) -> List<Text> {
  @sample.paths.filter(path => {
    path.strip_prefix(folder) is some(rest) and rest != "" and not rest.trim_suffix("/").has('/')
  })
}

fn name_of(path: Str) -> Str { path.trim_suffix("/").split('/').last() else path }

fn Model.is_ignored(self, path: Str) -> Bool {
  @ignored.any(filter => glob.matches_wildcard(filter, name_of(path)))
}

fn is_excepted(exception: Text?, name: Str) -> Bool {
  exception is some(filter) and glob.matches_wildcard(filter, name)
}

// Whether each value was captured, in a match that agrees with this one.
fn Model.was_captured(self, values: Match) -> Bool {
  @sample.homes.all((placeholder, home) => {
    not values.has(placeholder) or @matches.any(((id, seen)) => id == home and agree(seen, values))
  })
}

fn Model.check(edit self) -> Result {
  var result = @block(copy @sample.top, "", Map())
  result.drop_outlawed_strays()
  result
}

fn Result.drop_outlawed_strays(edit self) {
  @violations.retain(each => not (each.stray is some(path) and @outlawed.has(path)))
}

fn Result.add_below(edit self, below: Result) {
  @violations.add_all(below.violations)
  @outlawed.add_all(below.outlawed)
  @suspects.extend(below.suspects)
}

fn Model.block(edit self, block: Block, folder: Str, values: Match) -> Result {
  if block.ignored is some(filter) { @ignored.push(filter) }
  var result = Result {}
  @items(block.items, folder, values, edit result)
  @add_strays(block, folder, edit result)
  if block.ignored is not none { _ = @ignored.pop() }
  result
}

fn Model.add_strays(self, block: Block, folder: Str, edit result: Result) {
  for path in @children(folder) {
    is_known = result.named.has(path) or result.banned.has(path) or @is_ignored(path)
    is_allowed = block.is_open or is_known or result.let_off.has(path)
    if not result.spelled.has(path) { result.suspects.push(result.suspect(path, is_allowed)) }
    if is_allowed { continue }
    summary = "unwanted {path}"
    source = result.mistyped.first_where(each => each.summary == summary)?.source else ""
    result.violations.add(Violation { summary, source, stray: path })
  }
}

fn Result.suspect(self, path: Text, is_allowed: Bool) -> Suspect {
  close = @openings.filter_map(opening => {
    if opening.barred.has(path) or (is_allowed and not opening.is_missing) { return none }
    if path.ends_with("/") != opening.line.is_folder { return none }
    if opening.values.any((key, value) => @gave.has((path, key, value))) { return none }

    var pattern = fill(opening.line.pattern, opening.values)
    for each in samples.placeholders { pattern = pattern.replace(each, "?*") }
    letters = pattern.replace("*", "").replace("?", "").size
    if letters < 3 or (letters == 3 and pattern.size > 3) { return none }

    is_strict = letters < 10 or (@captured.has(path) and opening.line.pattern.has('{'))
    edits = try [0, 1, 2].find_where(each => is_within(pattern, name_of(path), each))
    if edits == 0 or (edits == 2 and is_strict) { return none }
    (edits, copy opening)
  })

  Suspect { path, close }
}

// Once the whole tree is walked, returns the hints that tie for the suspect.
fn Model.hints(self, suspect: Suspect) -> List<Text> {
  close = suspect.close.filter(((_, opening)) => {
    opening.values.all((key, value) => @placed.get((suspect.path, key))?.has(value) else true)
  })

  (fewest, first) = close.min_by(each => each.0) else return []
  tied = close
    .filter(((edits, opening)) => edits == fewest and opening.line.id == first.line.id)
    .map(((_, opening)) => copy opening.values)
  longest = tied.filter(values => tied.all(other => length(other) <= length(values)))
  longest.map(values => "{suspect.path} for {fill(first.line.pattern, values)}")
}

fn Model.items(edit self, items: [Item], folder: Str, values: Match, edit result: Result) {
  for item in items {
    match item {
      :named(line) => {
        unbound =
          samples.placeholders.filter(each => line.pattern.contains(each) and not values.has(each))
        own = unbound.filter(each => @sample.homes.get(each) == line.id)
        borrowed = unbound.filter(each => not own.has(each))
        rivals = @with_every_value(values, borrowed).filter(each => @was_captured(each))
        for each in rivals {
          @obligation(line, folder, each, rivals, borrowed, own, edit result)
        }
      }
      :deep(line) => @deep(line, folder, values, edit result)
      :one_of(options) => {
        var tried = List<Result>(), named = Set<Text>()
        for option in options {
          var own = Result {}
          @items(option, folder, values, edit own)
          own.drop_outlawed_strays()
          tried.push(own)
        }

        for each in tried { named.add_all(each.named) }
        for at, option in options {
          for path in named.difference(tried[at].named).difference(tried[at].banned) {
            owner = tried.find_where(each => each.named.has(path)) else panic("one names it")
            source = "{option} {options[owner]}"
            tried[at].violations.add(Violation { summary: "mixed {path}", source })
          }
        }

        fewest = tried.map(each => each.violations.size).min()
        closest =
          tried.find_where(each => each.violations.size == fewest) else panic("one has the fewest")
        best = tried[closest]
        result.add_below(best)
        result.let_off.add_all(best.let_off)
        result.mistyped.extend(best.mistyped)
        result.banned.add_all(best.banned)
        result.named.add_all(named)
        result.openings.extend(best.openings)
        result.gave.add_all(best.gave)
        result.placed.add_all(best.placed)
        for at, each in tried {
          if each.violations.is_empty() { result.let_off.add_all(each.let_off) }
          result.spelled.add_all(each.spelled)
          result.captured.add_all(each.captured)
          if at == closest or fewest == 0 { continue }
          result.gave.add_all(each.gave)
          for opening in each.openings {
            result.openings.push(Opening { ..opening, barred: best.placed })
          }
        }
      }
    }
  }
}

fn Model.deep(edit self, line: Deep, folder: Str, values: Match, edit result: Result) {
  inside = line.inside
  if inside.ignored is some(filter) { @ignored.push(filter) }
  let_off = @children(folder).filter(path => inside.is_open or @is_ignored(path))

  is_ban = not inside.is_open
    and inside.items.all(item => item is :named(each) and each.quantity == :forbidden)

  if line.placeholder is some(key) and @sample.homes.get(key) != line.id {
    paths = @matches
      .filter_map(((_, seen)) => seen.get(key).map(path => copy path))
      .filter(path => {
        @was_captured(with_path(line, values, path))
          and not levels(path).any(name => is_excepted(line.exception, name))
      })

    result.let_off.extend(let_off)
    @mirror(line, folder, [], values, paths.map(levels), edit result)
  } else if is_ban {
    @ban(line, folder, [], values, edit result)
  } else {
    result.let_off.extend(let_off)
    @search(line, folder, [], values, edit result)
  }

  if inside.ignored is not none { _ = @ignored.pop() }
}

fn levels(path: Str) -> List<Text> {
  if path == "." { [] } else { path.split('/').map(name => "{name}") }
}

fn path_of(way: [Text]) -> Text {
  if way.is_empty() { "." } else { way.join("/") }
}

fn with_path(line: Deep, values: Match, path: Str) -> Match {
  var inner = copy values
  inner[line.placeholder else "line {line.id}"] = path
  inner
}

// Applies a first deep line in the folder that `way` leads to, and returns the ones that it enters.
fn Model.apply(
  edit self,
  line: Deep,
  folder: Str,
  way: [Text],
  values: Match,
  edit result: Result,
) -> List<Text> {
  inner = with_path(line, values, path_of(way))
  @reached.add(folder)
  @matches.push((line.id, inner))
  @items(line.inside.items, folder, inner, edit result)
  @children(folder).filter(path => {
    path.ends_with("/") and not @is_ignored(path) and not is_excepted(line.exception, name_of(path))
  })
}

fn Model.search(
  edit self,
  line: Deep,
  folder: Str,
  way: [Text],
  values: Match,
  edit result: Result,
) {
  for path in @apply(line, folder, way, values, edit result) {
    result.named.add(path)
    if line.placeholder is not none { result.captured.add(path) }

    var below = Result {}
    @search(line, path, way + ["{name_of(path)}"], values, edit below)
    @add_strays(line.inside, path, edit below)
    result.add_below(below)
  }
}

fn Model.ban(edit self, line: Deep, folder: Str, way: [Text], values: Match, edit result: Result) {
  var own = Result {}
  for path in @apply(line, folder, way, values, edit own) {
    var below = Result {}
    @ban(line, path, way + ["{name_of(path)}"], values, edit below)
    own.add_below(below)
  }

  result.add_below(own)
  result.banned.add_all(own.banned)
  result.outlawed.add_all(own.banned)
}

// A folder that's absent has no children, so it's checked like any other.
fn Model.mirror(
  edit self,
  line: Deep,
  folder: Str,
  way: [Text],
  values: Match,
  ways: [List<Text>],
  edit result: Result,
) {
  @reached.add(folder)
  if ways.any(each => each == way) {
    @items(line.inside.items, folder, with_path(line, values, path_of(way)), edit result)
  }

  onward = ways.filter(each => each.size > way.size and each[..way.size] == way)
  for name in Set.of(onward.map(each => copy each[way.size])) {
    next = way + [copy name]
    inner = with_path(line, values, path_of(next))
    file = "{folder}{name}"
    if @sample.paths.has(file) {
      result.violations.add(Violation { summary: "unwanted {file}", source: "{line.id} {inner}" })
      result.named.add(file)
      result.spelled.add(file)
      continue
    }

    path = "{file}/"
    var below = Result {}
    @mirror(line, path, next, values, ways, edit below)
    @add_strays(line.inside, path, edit below)
    result.add_below(below)
    if @sample.paths.has(path) {
      result.named.add(path)
      result.spelled.add(path)
      key = line.placeholder else panic("a mirror has one")
      @placed.get_or_insert((path, key), Set()).add(path_of(next))
    } else {
      result.openings.push(Opening {
        line: Named {
          id: line.id,
          pattern: name,
          is_folder: true,
          quantity: :optional,
          exception: none,
          inside: none,
        },
        values: inner,
        is_missing: below.violations.any(each => each.summary.starts_with("missing")),
      })
    }
  }
}

// The ways to give the line's own placeholders values that spell the name.
fn Model.readings(self, line: Named, values: Match, own: [Text], name: Str) -> List<Match> {
  @with_every_value(values, own)
    .filter(each => glob.matches_wildcard(fill(line.pattern, each), name))
}

fn length(values: Match) -> Int {
  samples.placeholders.sum(each => values.get(each)?.size else 0)
}

fn Model.obligation(
  edit self,
  line: Named,
  folder: Str,
  values: Match,
  rivals: [Match],
  borrowed: [Text],
  own: [Text],
  edit result: Result,
) {
  is_exact = own.is_empty() and not line.pattern.has('*') and not line.pattern.has('?')
  if is_exact and is_excepted(line.exception, fill(line.pattern, values)) { return }

  source = "{line.id} {values}"
  var counted = List<Text>()
  for path in @children(folder) {
    name = name_of(path)
    if not is_exact and (@is_ignored(path) or is_excepted(line.exception, name)) { continue }

    // Earlier parts take as little as they can, so the values are short and the first comes early.
    reading = @readings(line, values, own, name).min_by(each => {
      first_value = fill(own.first() else "", each)
      (length(each), name.bytes.find_bytes(first_value) else panic("the name has its values"))
    })

    var inner = copy (reading else continue)
    is_lost = rivals.any(rival => {
      length(rival) > length(values) and not @readings(line, rival, own, name).is_empty()
    })

    if is_lost and not is_exact { continue }
    if path.ends_with("/") != line.is_folder {
      if line.quantity == :forbidden { continue }
      violation = Violation { summary: "unwanted {path}", source }
      if not is_exact {
        result.mistyped.push(violation)
        continue
      }

      result.violations.add(violation)
      result.named.add(path)
      result.spelled.add(path)
      return
    }

    if line.quantity == :forbidden {
      result.violations.add(Violation { summary: "forbidden {path}", source })
      result.banned.add(path)
      continue
    }

    counted.push(path)
    result.named.add(path)
    if is_exact { result.spelled.add(path) }
    for each in own {
      result.captured.add(path)
      result.gave.add((path, each, fill(each, inner)))
    }

    inner["line {line.id}"] = path
    @matches.push((line.id, inner))
    if line.inside is some(inside) { result.add_below(@block(inside, path, inner)) }
  }

  count = counted.size
  if count < line.quantity.most {
    result.openings.push(Opening { line, values, is_missing: count < line.quantity.least })
  }

  wanted = folder + fill(line.pattern, values) + if line.is_folder { "/" } else { "" }
  if count < line.quantity.least {
    result.violations.add(Violation { summary: "missing {wanted}", source })
  }

  if count > line.quantity.most {
    result.violations.add(Violation { summary: "too_many {wanted}", source })
    return
  }

  for path in counted {
    for each in borrowed {
      @placed.get_or_insert((path, each), Set()).add(fill(each, values))
      result.placed.add(path)
    }
  }
}

test "the checker finds what the model finds" {
  set_time_limit(120s)
  batch = each(Batch.all)
  for seed in 0..batch.size {
    sample = batch.sample(seed)
    layout = sample.top.text()
    var model = Model { sample }
    expected = model.check().violations.map(each => copy each.summary)
    found = findings_of(layout, sample.paths.join(" "))
    expect (layout, violations(found).sorted()) == (layout, expected.sorted())
    expect (findings.verdict(found) == :fits) == expected.is_empty()
  }
}

// The model doesn't know the order of a line's values, so any of the longest will do.
fn expect_model_hints(sample: Sample) {
  layout = sample.top.text()
  paths = sample.paths.join(" ")
  var model = Model { sample }
  suspects = model.check().suspects
  ties = suspects.map(each => model.hints(each)).filter(tied => not tied.is_empty())
  found = findings_of(layout, paths).filter_map(finding => {
    :near_miss(wanted) = finding.problem else return none
    "{finding.path} for {wanted.pattern.text()}"
  })

  made_up = found.filter(hint => not ties.any(tied => tied.has(hint)))
  left_out = ties.filter(tied => not tied.any(hint => found.has(hint)))
  expect (layout, paths, made_up, left_out) == (layout, paths, [], [])
  expect found.size <= ties.size
}

test "the checker gives the model's hints" {
  set_time_limit(120s)
  batch = each(Batch.all)
  for seed in 0..min(batch.size, 2000) { expect_model_hints(batch.sample(seed)) }
}

// A choice may pass by an alternative that doesn't need the folder.
test "a tree doesn't pass if a folder that a deep line reaches is unreadable" {
  set_time_limit(120s)
  batch = each(Batch.nested, Batch.mirrors)
  for seed in 0..batch.size {
    sample = batch.sample(seed)
    if sample.has_choice { continue }

    layout = sample.top.text()
    paths = sample.paths.join(" ")
    var model = Model { sample }
    _ = model.check()
    for folder in sample.folders().filter(path => model.reached.has(path)) {
      found = findings_of(layout, "{paths} {folder}!")
      is_reported = found.any(each => each.path == folder and each.problem is :unreadable(_))
      expect (layout, folder, is_reported) == (layout, folder, true)
    }
  }
}
