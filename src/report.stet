// Puts findings into words.
import system
import ./findings { Finding, Obligation, Problem, is_violation }
import ./scope

// One line, without its ending, in the form `PATH: CATEGORY: details`.
pub fn line(finding: Finding) -> Text {
  path = if finding.path.is_empty() { "./" } else { finding.path[..] }
  escape("{path}: {describe(finding.problem)}")
}

pub spec fn has_no_repeats(found: [Finding]) -> Bool {
  every i in 0..found.size {
    every j in 0..i { line(found[i]) != line(found[j]) }
  }
}

spec fn stands_for(kept: Finding, other: Finding) -> Bool {
  line(kept) == line(other) and not other.severity().is_worse_than(kept.severity())
}

// Findings that would print the same line are one finding, in the place of the first.
pub fn distinct(take found: List<Finding>) -> List<Finding> {
  claim has_no_repeats(result)
  claim every each in result { (old found).has(each) }
  claim every each in old found {
    any kept in result { stands_for(kept, each) }
  }

  claim findings.verdict(result) == findings.verdict(old found)

  var kept = List<Finding>(), places = Map<Text, Size>()
  for at, finding in take found {
    invariant every text, place in places { place < kept.size and line(kept[place]) == text }
    invariant every place, each in kept { places.get(line(each)) == place }
    invariant every done in (old found)[..at] {
      any each in kept { stands_for(each, done) }
    }

    place = copy places.get_or_insert(line(finding), kept.size)
    if place == kept.size {
      kept.push(finding)
    } else if finding.severity().is_worse_than(kept[place].severity()) {
      // A crafted name can make a violation read like a milder finding, which mustn't hide it.
      kept[place] = finding
    }
  }

  kept
}

spec fn is_violation_line(text: Text, found: [Finding]) -> Bool {
  any each in found { is_violation(each) and line(each) == text }
}

// How many violations these would come to in a report.
pub fn violation_count(found: [Finding]) -> Size {
  claim (result > 0) == found.any(is_violation)
  claim any lines: Set<Text> {
    result == lines.size and every text: Text { lines.has(text) == is_violation_line(text, found) }
  }

  var lines = Set<Text>()
  for at, finding in found {
    invariant every text: Text { lines.has(text) == is_violation_line(text, found[..at]) }

    if finding.severity() == :violation { lines.add(line(finding)) }
  }

  lines.size
}

pub fn totals(found: [Finding]) -> Text {
  violations = findings.count(found, :violation).with_noun("violation", "violations")
  unchecked = findings.count(found, :unchecked)
  if unchecked == 0 { violations } else { "{violations}, {unchecked} unchecked" }
}

fn describe(problem: Problem) -> Text {
  match problem {
    :missing(obligation, _) if obligation.pattern.exact_name() is not none =>
      "missing: expected {one(obligation)} {source(obligation)}"
    :missing(obligation, found) =>
      "missing: expected {amount(obligation)}, found {found} {source(obligation)}"
    :too_many(obligation, names) => {
      found = "found {names.size}: {names.join(", ")}"
      "too many: expected {amount(obligation)}, {found} {source(obligation)}"
    }
    :forbidden(obligation) | :banned(obligation) =>
      "extra: {obligation.name()} is forbidden {source(obligation)}"
    :wrong_type(obligation, found) =>
      "wrong type: expected {one(obligation)}, found a {found.noun} {source(obligation)}"
    :extra(kind) => "extra: no line allows this {kind.noun}"
    :mixed(chosen, other) =>
      "extra: this belongs to the alternative on line {other}, not the one on line {chosen}"
    :no_alternative(choice, closest) =>
      "note: no alternative fits (line {choice}), and the one on line {closest} is closest"
    :near_miss(obligation) => "near miss: close to {obligation.name()} {source(obligation)}"
    :unreadable(reason) => "unchecked: can't read this folder: {reason}"
    :unknown_values(obligation, placeholder) =>
      "unchecked: not every \{{placeholder}} could be read {source(obligation)}"
  }
}

fn one(obligation: Obligation) -> Text {
  if obligation.kind is some(kind) { "a {kind.noun}" } else { "an entry" }
}

fn amount(obligation: Obligation) -> Text {
  count = obligation.count
  is_singular = (count.most else count.least) == 1
  noun = match obligation.kind {
    some(kind) => if is_singular { "{kind.noun}" } else { "{kind.noun}s" }
    none => if is_singular { "entry" } else { "entries" }
  }

  "{count.describe()} {noun}"
}

fn source(obligation: Obligation) -> Text {
  values = obligation.bindings
    .filter(binding => not scope.is_hidden(binding.name))
    .map(binding => ", {binding.name}={binding.value}")

  "(line {obligation.line}{values.join("")})"
}

// A name may hold any bytes, and mustn't be able to forge a line or to control a terminal.
fn escape(text: Str) -> Text {
  var escaped = ""
  for c in text.chars {
    if c == '\\' {
      escaped.add(`\\`)
    } else if c.is_unsafe_to_print() {
      for byte in system.raw_name_bytes("{c}") { escaped.add("\\x{byte.hex(2)}") }
    } else {
      escaped.push_char(c)
    }
  }

  escaped
}
