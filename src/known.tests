import random
import server/scenarios { CommandResult, main_host, run_command, write_file }
import ./helpers { findings_of, services }
import ./main { broken, expect_run, refusal, with_tool, with_tree }
import ./samples { Batch }

// The model goes by the printed lines alone.
test "a report keeps its new and unchecked lines in order, and the verdict goes by them" {
  for seed in 0..1000 {
    batch: Batch = if seed % 2 == 0 { :varied } else { :nested }
    sample = batch.sample(seed)
    found = findings_of(sample.top.text(), sample.with_closed("b/a/"))
    whole = found.map(report.line)

    var rng = random.new(u64(seed))
    var saved = whole.filter(_ => rng.below(4) < seed % 5)
    rng.shuffle(edit saved)
    left = leave_out(found, saved.join(if seed % 3 == 0 { "\r\n" } else { "\n" }))

    expected = whole.filter(line => not saved.has(line) or line.contains(": unchecked: "))
    expect left.map(report.line) == expected

    faults = expected.filter(line => not line.contains(": note: ") and not line.contains(": near "))
    is_broken = faults.any(line => not line.contains(": unchecked: "))
    exit_code = if is_broken { 1 } else if faults.is_empty() { 0 } else { 3 }
    expect Int(findings.verdict(left).exit_code) == exit_code
  }
}

// The rest run the real main, and expect all that it prints.

fn run_knowing(saved: [u8]) -> CommandResult {
  write_file("known.txt", saved)
  run_command("--known known.txt layout tree")
}

fn expect_knowing(saved: [u8], layout: Str, files: Str, expected: CommandResult) {
  with_tree(layout, files, () => { expect run_knowing(saved) == expected })
}

const tested_services =
  services + "    README.md\ntests/\n  \{service}/\n    test_*.py at least 1\n"

const old_tree = "services/api/README.md services/billing/REDME.md tests/api/test_a.py"

const old_report = `
  services/billing/README.md: missing: expected a file (line 3, service=billing)
  services/billing/REDME.md: extra: no line allows this file
  services/billing/REDME.md: near miss: close to README.md (line 3, service=billing)
  tests/billing/: missing: expected a folder (line 5, service=billing)
  `

const is_extra = ": extra: no line allows this file"

test "a tree passes silently if all of its report is known" with scenarios {
  expect_knowing("{old_report}\n", tested_services, old_tree, CommandResult {})
}

test "only what's new is printed and counted, whatever else is in the file" with scenarios {
  mended = "services/mail/README.md: missing: expected a file (line 3, service=mail)"
  saved = "# Saved in January\n\n{old_report}\n{mended}\n{old_report}\nlayout-check: 4 violations\n"
  files = "{old_tree} services/search/README.md notes.txt"
  lines = `
    notes.txt: extra: no line allows this file
    tests/search/: missing: expected a folder (line 5, service=search)
    `
  expect_knowing(saved, tested_services, files, broken("2 violations", lines))
}

test "a check only passes once no violation is left" with scenarios {
  layout = "README.md\nsrc/\n"
  expect_run(layout, "README.md src/main.c", CommandResult {})

  files = "src/main.c notes.txt"
  missing = "README.md: missing: expected a file (line 1)"
  extra = "notes.txt{is_extra}"
  expect_knowing("{missing}\n", layout, files, broken("1 violation", extra))
  expect_knowing("{missing}\n{extra}\n", layout, files, CommandResult {})
}

test "a line is only known if all of it is the same" with scenarios {
  saved = `
    *.yaml: too many: expected exactly 1 file, found 2: a.yaml, b.yaml (line 2)
    LICENSE: missing: expected a file (line 2)
    old.txt
    src/x.txt: extra: no line allows this file
    `
  files = "a.yaml b.yaml c.yaml old.txt x.txt"
  lines = `
    *.yaml: too many: expected exactly 1 file, found 3: a.yaml, b.yaml, c.yaml (line 2)
    LICENSE: missing: expected a file (line 1)
    old.txt: extra: no line allows this file
    x.txt: extra: no line allows this file
    `
  expect_knowing("{saved}\n", "LICENSE\n*.yaml exactly 1\n", files, broken("4 violations", lines))
}

test "known lines are as they're printed, and may end in a carriage return" with scenarios {
  saved = "z.txt{is_extra}\r\na\\\\b{is_extra}\r\ncafé.txt{is_extra}{each("", "\r")}"
  expect_knowing(saved, "main.c\n", `main.c a\b café.txt z.txt`, CommandResult {})
}

test "nothing else is trimmed from a known line" with scenarios {
  line = "a{is_extra}"
  saved =
    each(" {line}", "{line} ", "{line}\r\r\n", "\r{line}", "{line}\r{line}", "\u{feff}{line}", "")
  expect_knowing(saved, "", "a", broken("1 violation", line))
}

test "a known line may begin with a byte-order mark, or follow invalid bytes" with scenarios {
  saved = concat(["\u{feff}a{is_extra}\n", [0xff, 0], "\nb{is_extra}\n"])
  expect_knowing(saved, "", "\u{feff}a b", CommandResult {})
}

test "known lines don't change which alternative is explained" with scenarios {
  layout = "README.md\none of\n  Dockerfile\n  all of\n    chart.yaml\n    values.yaml\n"
  saved = `
    chart.yaml: missing: expected a file (line 5)
    values.yaml: missing: expected a file (line 6)
    `
  lines = `
    ./: note: no alternative fits (line 2), and the one on line 3 is closest
    Dockerfile: missing: expected a file (line 3)
    `
  expect_knowing("{saved}\n", layout, "README.md", broken("1 violation", lines))
}

test "a near miss that's left is printed without totals, and passes" with scenarios {
  saved = "README.md: missing: expected a file (line 1)\n"
  stdout = "REDME.md: near miss: close to README.md (line 1)\n"
  expect_knowing(saved, "README.md\n...\n", "REDME.md", CommandResult { stdout })
}

test "a note that's left is printed without totals, and passes" with scenarios {
  saved = "a: missing: expected a file (line 2)\n"
  stdout = "./: note: no alternative fits (line 1), and the one on line 2 is closest\n"
  expect_knowing(saved, "one of\n  a\n  b\n...\n", "c", CommandResult { stdout })
}

test "a file of known lines that can't be read is named" with scenarios {
  with_tool(() => {
    expect run_command("--known known.txt layout tree")
      == refusal("known.txt: no such file or folder")
    expect run_command("--known tree/a layout tree") == refusal("tree/a: it's a folder")

    write_file("known.txt", "")
    main_host().edit_disk(disk => disk.denied = ["known.txt"])
    expect run_command("--known known.txt layout tree") == refusal("known.txt: access is denied")
  })
}

test "an unreadable folder doesn't pass for being known" with scenarios {
  with_tree("src/\n  \{unit}.c\n\{unit}.md\n", "src/a.c stray", () => {
    main_host().edit_disk(disk => disk.denied = ["tree/src"])
    expect run_knowing(run_command("layout tree").stdout) == CommandResult {
      exit_code: 3,
      stdout: "src/: unchecked: can't read this folder: access is denied\n"
        + "\{unit}.md: unchecked: not every \{unit} could be read (line 3)\n",
      stderr: "layout-check: 0 violations, 2 unchecked\n",
    }
  })
}
