// Tries every small choice whose lines depend on the folder src/, which can't be read. The verdict
// has to be right for all that src/ might hold.
import ./findings
import ./helpers { findings_of }

const capture = "src/\n \{x}\n"

// These come after a line that captures {x}.
const borrowers: List<Text> = ["\{x}.c\n", "\{x}.c optional\n", "\{x}.c forbidden\n", "\{x}/\n b\n"]
const plain: List<Text> = ["b\n", "a.c\n", "a.c forbidden\n", "*.c\n"]

fn indented(lines: Str) -> Text { lines.lines().map(line => " {line}\n").join("") }

fn one_of(first: Str, second: Str) -> Text {
  "one of\n" + indented("all of\n{indented(first)}all of\n{indented(second)}")
}

fn layouts() -> List<Text> {
  var all = List<Text>()
  for first in borrowers {
    for second in borrowers + plain {
      all.push(capture + one_of(first, second))
      all.push(capture + one_of(second, first))
      all.push(one_of(capture + first, capture + second))
    }

    for second in plain {
      all.push(one_of(capture + first, "src/\n" + second))
      all.push(one_of("src/\n" + second, capture + first))
      for third in plain {
        all.push(one_of(one_of("src/\n" + second, capture + first), "src/\n" + third))
      }
    }
  }

  all.flat_map(layout => [copy layout, layout + "...", layout + "ignore *.c"])
}

// Every selection of the paths.
fn trees(paths: [Str]) -> List<Text> {
  var all: List<Text> = [""]
  for path in paths { all = all.flat_map(tree => [copy tree, "{tree} {path}"]) }
  all
}

test "a verdict that's reached without a folder holds whatever is in it" {
  set_time_limit(120s)
  for layout in layouts() {
    for rest in trees(["a.c", "b.c", "b", "a/b"]) {
      found = findings_of(layout, "src/! {rest}")
      verdict = findings.verdict(found)
      if verdict == :incomplete {
        expect found.any(each => each.path == "src/" and each.problem is :unreadable(_))
        continue
      }

      for hidden in trees(["src/a", "src/b"]) {
        truth = findings.verdict(findings_of(layout, "src/ {hidden} {rest}"))
        expect (layout, rest, hidden, verdict) == (layout, rest, hidden, truth)
      }
    }
  }
}
