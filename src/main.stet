// layout-check [--known FILE] LAYOUT [FOLDER]
import cli
import io
import system
import ./checker
import ./disk
import ./findings { Finding, is_hint, is_violation }
import ./known
import ./outline { Mistake }
import ./parser
import ./report
import ./tree { Tree }

claim never uses files except [files.read]

// Checks a folder against a written layout. Exits with 0 if it fits, 1 if it doesn't, 2 if the
// check couldn't be run, and 3 if nothing is wrong but a part couldn't be checked.
data Options {
  layout: cli.File,   // the file with the layout
  folder: cli.File?,  // the folder to check, which is the working folder by default
  known: cli.File?,   // an earlier report, whose violations, notes and near misses are left out
}

Options is cli.Cli {
  layout as "LAYOUT", folder as "FOLDER", known as "--known FILE"
}

fn check(options: Options) -> List<Finding> {
  claim checker.check.calls.size <= 1
  claim if succeeds and options.known is none {
    any checker.check(_, _) returned whole { result == whole }
  }

  // A finding is left out just if the file that --known names has its line, and it isn't a doubt.
  claim if succeeds and options.known is some(file) {
    any io.read(path, _) returned saved {
      path == file.path()
        and any checker.check(_, _) returned whole { known.is_left(result, whole, saved) }
    }
  }

  // The layout is decoded as names are, so that it can have one that isn't UTF-8.
  layout = parser.parse(system.decode_file_name(io.read(options.layout.path())))
  contents = options.known.map(file => io.read(file.path()))
  found = with Tree = disk.open(options.folder?.path() else ".") { checker.check(layout) }
  if contents is some(bytes) { known.leave_out(found, bytes) } else { found }
}

fn print(found: [Finding]) {
  io.with_stdout(add => {
    for finding in found { add("{report.line(finding)}\n") }
  })
}

fn finish(exit_code: u8, message: Str) -> u8 {
  io.report(exit_code, "layout-check: {system.unquoted_line(message)}")
}

fn main() -> u8 {
  // A check only ends in 0 if it found nothing but hints, and in 1 if it found a violation.
  claim every check(_) returned found {
    (result != 0 or found.all(is_hint)) and (result != 1 or found.any(is_violation))
  }

  claim after cli.read(_, _, _, _, _) returned _ { check called }
  claim if check failed or print failed { result == 2 }

  // What was found goes to the report, and once that's written, the exit code is the verdict's.
  claim after check(_) returned found { print(found) called }
  claim if print returned _ {
    every check(_) returned found { result == findings.verdict(found).exit_code }
  }

  options = cli.read<Options>("layout-check") catch e { return cli.report(e) }
  found = check(options) catch e {
    return match e {
      Mistake(mistake) => finish(2, "line {mistake.line} of the layout: {mistake.message}")
      io.Error(error) => finish(2, error.unquoted())
    }
  }

  print(found) catch e { return finish(2, "the report is incomplete: {e.unquoted()}") }

  verdict = findings.verdict(found)
  if verdict == :fits { verdict.exit_code } else { finish(verdict.exit_code, report.totals(found)) }
}
