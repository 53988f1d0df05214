import random
import ./helpers { findings_of }
import ./samples { Batch }

// The model goes by the printed lines alone.
test "a report keeps its new and unchecked lines in order, and the verdict goes by them" {
  for seed in 0..1000 {
    batch: Batch = if seed % 2 == 0 { :varied } else { :nested }
    sample = batch.sample(seed)
    found = findings_of(sample.top.text(), sample.with_closed("b/a/"))
    whole = found.map(report.line)

    var rng = random.new(u64(seed))
    var saved = whole.filter(_ => rng.below(4) < seed % 5)
    rng.shuffle(edit saved)
    left = leave_out(found, saved.join(if seed % 3 == 0 { "\r\n" } else { "\n" }))

    expected = whole.filter(line => not saved.has(line) or line.contains(": unchecked: "))
    expect left.map(report.line) == expected

    faults = expected.filter(line => not line.contains(": note: ") and not line.contains(": near "))
    is_broken = faults.any(line => not line.contains(": unchecked: "))
    exit_code = if is_broken { 1 } else if faults.is_empty() { 0 } else { 3 }
    expect Int(findings.verdict(left).exit_code) == exit_code
  }
}
