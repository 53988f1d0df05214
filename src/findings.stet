// What a check finds, and the verdict that follows.
import ./layout { Count, Filter, any_covers }
import ./pattern { Binding, Pattern }
import ./tree { Kind }

// A rule within one match. `pattern` has the values in `bindings` filled in.
pub data Obligation {
  line: Int,
  pattern: Pattern,
  kind: Kind?,
  count: Count,
  bindings: List<Binding>,
}

// The name as a layout would have it, such as `*.md` or `docs/`.
pub fn Obligation.name(self) -> Text {
  if @kind == Kind.folder { "{@pattern.text()}/" } else { @pattern.text() }
}

// An exception that covers an exact name lifts its obligation.
pub fn Obligation.is_lifted_by(self, exceptions: [Filter]) -> Bool {
  @pattern.exact_name() is some(name) and any_covers(exceptions, name, @kind)
}

// `path` is from the top of the tree, and a folder's ends in a slash.
pub data Finding { path: Text, problem: Problem }

pub type Problem =
  | missing(Obligation, found: Size)
  | too_many(Obligation, names: List<Text>)
  | forbidden(Obligation)
  | banned(Obligation)  // forbidden by a line of a ban
  | wrong_type(Obligation, found: Kind)
  | extra(Kind)
  | mixed(chosen_line: Int, other_line: Int)  // The entry belongs to another alternative.
  | no_alternative(choice_line: Int, closest_line: Int)
  | near_miss(Obligation)
  | unreadable(reason: Text)
  | unknown_values(Obligation, placeholder: Text)  // Some may be in an unreadable folder.

// From the worst to the mildest.
pub type Severity = violation | unchecked | note

pub fn Severity.is_worse_than(self, other: Severity) -> Bool { Int(self) < Int(other) }

pub fn Finding.severity(self) -> Severity {
  match @problem {
    :missing(_, _) | :too_many(_, _) | :forbidden(_) | :wrong_type(_, _) | :extra(_) => :violation
    :banned(_) | :mixed(_, _) => :violation
    :no_alternative(_, _) | :near_miss(_) => :note
    :unreadable(_) | :unknown_values(_, _) => :unchecked
  }
}

pub spec fn is_hint(finding: Finding) -> Bool {
  finding.problem is :near_miss(_) | :no_alternative(_, _)
}

pub spec fn is_doubt(finding: Finding) -> Bool {
  finding.problem is :unreadable(_) | :unknown_values(_, _)
}

pub spec fn is_violation(finding: Finding) -> Bool {
  not is_hint(finding) and not is_doubt(finding)
}

pub fn count(findings: [Finding], severity: Severity) -> Size {
  claim if severity == :violation { result == findings.count(is_violation) }
  claim if severity == :unchecked { result == findings.count(is_doubt) }

  findings.count(finding => finding.severity() == severity)
}

pub table Verdict | exit_code: u8 {
  fits            | 0
  broken          | 1
  incomplete      | 3
}

pub fn verdict(findings: [Finding]) -> Verdict {
  claim (result.exit_code == 0) == findings.all(is_hint)
  claim (result.exit_code == 1) == findings.any(is_violation)
  claim (result.exit_code == 3) == (findings.any(is_doubt) and not findings.any(is_violation))

  if count(findings, :violation) > 0 {
    :broken
  } else if count(findings, :unchecked) > 0 {
    :incomplete
  } else {
    :fits
  }
}

// Near misses can be added or taken away, anywhere in a report, and the verdict stays the same.
pub proof fn near_misses_change_no_verdict(a: [Finding], b: [Finding]) {
  require every each in a { each.problem is :near_miss(_) or b.has(each) }
  require every each in b { each.problem is :near_miss(_) or a.has(each) }
  claim verdict(a) == verdict(b)
}
