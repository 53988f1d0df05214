// Leaves out of a report what an earlier one already had.
import ./findings { Finding, is_doubt, is_violation }
import ./report

// Whether a saved report has this line, with a carriage return at its end or without.
spec fn has_line(saved: [u8], line: [u8]) -> Bool {
  any each in saved.split('\n').remaining() {
    each == line + ['\r'] or (each == line and each.last() != '\r')
  }
}

// Whether `left` is the findings that are doubts or weren't saved, in their order.
pub spec fn is_left(left: [Finding], whole: [Finding], saved: [u8]) -> Bool {
  left == whole.filter(each => is_doubt(each) or not has_line(saved, report.line(each).bytes))
}

// What's unchecked stays even if it's known, or a tree could pass with a folder that nobody read.
pub fn leave_out(take found: List<Finding>, saved: [u8]) -> List<Finding> {
  claim is_left(result, old found, saved)
  claim if report.has_no_repeats(old found) { report.has_no_repeats(result) }

  // A new violation fails the check, and no file makes a tree pass that's partly unchecked.
  claim every each in old found {
    if is_violation(each) and not has_line(saved, report.line(each).bytes) {
      result.has(each) and findings.verdict(result) == :broken
    }
  }

  claim if (old found).any(is_doubt) { findings.verdict(result) != :fits }

  lines = lines_of(saved)
  found.retain(each => each.severity() == :unchecked or not lines.has(report.line(each).bytes))
  found
}

// This doesn't use `lines()`, which drops a byte-order mark. A path can begin with one.
fn lines_of(saved: [u8]) -> Set<List<u8>> {
  claim every line: List<u8> { result.has(line) == has_line(saved, line) }

  var lines = Set<List<u8>>()
  for line in saved.split('\n') { lines.add(line.strip_suffix("\r") else line) }
  lines
}
