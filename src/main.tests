// Runs the real main on a simulated machine. The tests here are for the command itself, and those
// of each rule use these helpers from the file for their subject.
import server/scenarios { CommandResult, main_host, run_command, start_command, write_file }

// The tree fits the layout, and has the folders a/ and b/.
pub fn with_tool(scene: fn()) {
  files: [(Str, [u8])] = [
    ("layout", "*/\n  README.md\n"),
    ("tree/a/README.md", ""),
    ("tree/b/README.md", ""),
  ]

  scenarios.run(main, autostart: false, files: files, scene)
}

// `files` has spaces between its paths.
pub fn with_tree(layout: Str, files: Str, scene: fn()) {
  scenarios.run(main, autostart: false, () => {
    write_file("layout", layout)
    for path in files.words() { write_file("tree/{path}", "") }
    scene()
  })
}

pub fn expect_run(layout: Str, files: Str, expected: CommandResult) {
  with_tree(layout, files, () => { expect run_command("layout tree") == expected })
}

pub fn broken(totals: Str, lines: Str) -> CommandResult {
  CommandResult { exit_code: 1, stdout: "{lines}\n", stderr: "layout-check: {totals}\n" }
}

pub fn refusal(message: Str) -> CommandResult {
  CommandResult { exit_code: 2, stderr: "layout-check: {message}\n" }
}

test "a tree that fits passes silently" with scenarios {
  with_tool(() => { expect run_command("layout tree") == CommandResult {} })
}

test "violations are listed, and the working folder is the default" with scenarios {
  with_tool(() => {
    write_file("layout", "layout\nLICENSE\ndata/\n")  // The machine starts with data/.
    expect run_command("layout") == CommandResult {
      exit_code: 1,
      stdout: "LICENSE: missing: expected a file (line 2)\n"
        + "tree/: extra: no line allows this folder\n",
      stderr: "layout-check: 2 violations\n",
    }
  })
}

test "an unreadable folder neither passes nor fails" with scenarios {
  with_tool(() => {
    main_host().edit_disk(disk => disk.denied = ["tree/a"])
    expect run_command("layout tree") == CommandResult {
      exit_code: 3,
      stdout: "a/: unchecked: can't read this folder: access is denied\n",
      stderr: "layout-check: 0 violations, 1 unchecked\n",
    }

    expect run_command("layout tree/a").exit_code == 3

    write_file("tree/b/stray", "")
    expect run_command("layout tree").exit_code == 1
  })
}

test "whichever call to the disk fails, a good tree isn't called broken" with scenarios {
  failing_call = each(0..30)
  with_tool(() => {
    main_host().edit_disk(disk => disk.failing_calls = [failing_call])
    result = run_command("layout tree")
    match result.exit_code {
      0 => expect result == CommandResult {}
      2 => expect result.stdout == ""  // The layout or the top couldn't be opened.
      else => {
        expect result.exit_code == 3 and result.stdout.lines().size == 1
        expect result.stdout.contains(": unchecked: can't read this folder")
      }
    }
  })
}

test "a check that can't be run exits with 2" with scenarios {
  with_tool(() => {
    expect run_command("").exit_code == 2
    expect run_command("nothing tree") == refusal("nothing: no such file or folder")
    expect run_command("layout nothing") == refusal("nothing: no such file or folder")
    expect run_command("layout layout") == refusal("layout: it isn't a folder")

    write_file("layout", "a\n'b")
    expect run_command("layout tree") == refusal("line 2 of the layout: a quote isn't closed")
  })
}

test "a reader that goes away ends the tool with 141" with scenarios {
  with_tool(() => {
    process = start_command("layout")
    process.close_output()
    expect process.wait_for_exit(1m) == 141
  })
}
