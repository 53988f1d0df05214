// Leaves out of a report what an earlier one already had.
import ./findings { Finding, is_doubt, is_hint, is_violation }
import ./report

pub type Lines = Set<List<u8>>

// Whether a saved report has this line, with a carriage return at its end or without.
pub spec fn has_line(saved: [u8], line: [u8]) -> Bool {
  any each in saved.split('\n').remaining() {
    each == line + ['\r'] or (each == line and each.last() != '\r')
  }
}

// This doesn't use `lines()`, which drops a byte-order mark. A path can begin with one.
pub fn lines_of(saved: [u8]) -> Lines {
  claim every line: List<u8> { result.has(line) == has_line(saved, line) }

  var lines: Lines = Set()
  for line in saved.split('\n') { lines.add(line.strip_suffix("\r") else line) }
  lines
}

// What's unchecked stays even if it's known, or a tree could pass with a folder that nobody read.
pub fn leave_out(take found: List<Finding>, lines: Lines) -> List<Finding> {
  claim result
    == (old found).filter(each => is_doubt(each) or not lines.has(report.line(each).bytes))

  found.retain(each => each.severity() == :unchecked or not lines.has(report.line(each).bytes))
  found
}
