import server/scenarios { CommandResult, main_host, run_command, write_file }
import ./helpers { findings_of }
import ./main { broken, expect_run, with_tool }
import ./samples { Batch }

fn lines(layout: Str, paths: Str) -> Text { findings_of(layout, paths).map(line).join("\n") }

expect lines("\{a}/\n  \{a}.c", "x/") == "x/x.c: missing: expected a file (line 2, a=x)"
expect lines("a any", "") == "a: missing: expected an entry (line 1)"
expect lines("*/ 2 to 3", "a/") == "*/: missing: expected 2 to 3 folders, found 1 (line 1)"
expect lines("* any at least 2", "a") == "*: missing: expected at least 2 entries, found 1 (line 1)"
expect lines("? optional", "a b") == "?: too many: expected at most 1 file, found 2: a, b (line 1)"
expect lines("*.o forbidden", "a.o") == "a.o: extra: *.o is forbidden (line 1)"
expect lines("a/", "a@") == "a: wrong type: expected a folder, found a link (line 1)"
expect lines("", "a/") == "a/: extra: no line allows this folder"
expect lines("", "!") == "./: unchecked: can't read this folder: access is denied"
expect lines("*/\n  a", "x/") == "x/a: missing: expected a file (line 2)"

expect lines("a/\n  \{x}\n\{x}.md", "a/!")
  .ends_with("\n\{x}.md: unchecked: not every \{x} could be read (line 3)")

expect lines("one of\n  a\n  b", "a b") == `
  ./: note: no alternative fits (line 1), and the one on line 2 is closest
  b: extra: this belongs to the alternative on line 3, not the one on line 2
  `
expect lines("src/\n...", "scr/").starts_with("scr/: near miss: close to src/ (line 1)\n")

expect totals(findings_of("a", "")) == "1 violation"
expect totals(findings_of("a/\n  b", "a/!")) == "0 violations, 1 unchecked"

expect escape(system.decode_file_name([0xff, '\n', 0x1b, '\\']) + "é") == `\xff\x0a\x1b\\é`

test "nothing unsafe is printed" (name: List<u8>) {
  expect not escape(system.decode_file_name(name)).char_list().any(c => c.is_unsafe_to_print())
}

test "a finding that's repeated keeps its first place" {
  expect lines("*/\n  README optional\na/\n  README optional", "a/REDME") == `
    a/REDME: extra: no line allows this file
    a/REDME: near miss: close to README (line 2)
    a/REDME: near miss: close to README (line 4)
    `
}

test "a violation that's printed just like an earlier doubt still breaks the tree" {
  doubt = Finding { path: "a", problem: :unreadable("b: extra: no line allows this file") }
  extra = Finding { path: "a: unchecked: can't read this folder: b", problem: :extra(:file) }
  expect distinct([doubt, extra]) == [extra]
  expect distinct([extra, doubt]) == [extra]
}

test "no report has the same line twice, and the totals count what's printed" {
  set_time_limit(120s)
  batch = each(Batch.all)
  for seed in 0..batch.size {
    sample = batch.sample(seed)
    layout = sample.top.text()
    for paths in [sample.paths.join(" "), sample.with_closed("a/")] {
      found = findings_of(layout, paths)
      printed = found.map(line)
      expect (layout, printed) == (layout, Set.of(printed).keys())

      unchecked = printed.count(text => text.contains(": unchecked: "))
      hints = printed.count(text => text.contains(": note: ") or text.contains(": near miss: "))
      numbers = totals(found).replace(",", "").words().filter_map(word => word.to_int())
      expect (numbers[0], numbers[1..].sum()) == (printed.size - unchecked - hints, unchecked)
    }
  }
}

// The rest run the real main, and expect all that it prints.

test "a stray file that two lines find is one violation" with scenarios {
  lines = `
    api/README.md: missing: expected a file (line 2)
    api/README.md: missing: expected a file (line 4)
    api/junk: extra: no line allows this file
    `
  expect_run("*/\n  README.md\napi/\n  README.md\n", "api/junk", broken("3 violations", lines))
}

test "a stray file that two lines find counts once against an alternative" with scenarios {
  layout = `
    one of
      all of
        */
          README.md
        api/
          README.md
      all of
        api/
        Makefile
    `
  lines = `
    ./: note: no alternative fits (line 1), and the one on line 2 is closest
    api/junk: extra: no line allows this file
    `
  expect_run(layout, "api/README.md api/junk", broken("1 violation", lines))
}

test "an unreadable folder that two lines find is unchecked once" with scenarios {
  with_tool(() => {
    write_file("layout", "*/\n  README.md\na/\n  README.md\n")
    main_host().edit_disk(disk => disk.denied = ["tree/a"])
    expect run_command("layout tree") == CommandResult {
      exit_code: 3,
      stdout: "a/: unchecked: can't read this folder: access is denied\n",
      stderr: "layout-check: 0 violations, 1 unchecked\n",
    }
  })
}
