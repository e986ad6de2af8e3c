// ripple [--json] [--save-history FILE] HISTORY AMENDMENT
//
// The command that drives the library. It exits with 1 if the library refuses, 2 if the input can't
// be read or FILE exists, and 3 if output was lost or FILE can't be written.
import cli
import io
import json { Json }
import system
import ./amendment { MultiYearAmendment }
import ./filing
import ./history { History }
import ./json_input { decode_amendment, decode_history }
import ./layout
import ./ripple { Report }

// Amends the tax returns for one or more years, and lists every year that changes as a result.
data Options {
  history: cli.File,          // JSON with the filed returns, the brackets and the carry rules
  amendment: cli.FileOrDash,  // JSON with the corrected figures, or - for standard input
  json: Bool,                 // print the report as JSON
  save_history: cli.File?,    // write the resulting history to a new file
}

Options is cli.Cli {
  history as "HISTORY", amendment as "AMENDMENT", save_history as "--save-history FILE"
}

type Failure { exit_code: u8, message: Text }

fn read_inputs(options: Options) -> (History, MultiYearAmendment) {
  history = decode_history(io.reader_or_stdin(options.history.path()).read_all())
  amendment = decode_amendment(io.reader_or_stdin(options.amendment.path()).read_all())
  (history, amendment)
}

fn indented<T: Json>(value: T) -> Text { json.pretty(json.encode(value)) + "\n" }

fn not_saved(exit_code: u8, reason: Str) -> Failure {
  Failure { exit_code, message: "the history wasn't saved: {reason}" }
}

fn save_history(path: Path, history: History, report: Report) {
  next = filing.history_after(history, report) catch e { fail not_saved(1, "{e}") }
  create_file(path, indented(next)) catch e {
    fail not_saved(if e.reason is :exists { 2 } else { 3 }, "{e}")
  }
}

fn create_file(path: Path, contents: [u8]) {
  // A file that was already there is never replaced, changed or removed.
  claim never uses files except [files.read, io.save_new, io.remove]
  claim before io.remove(removed, _) { io.exists(removed) returned false }

  if io.exists(path) { fail io.error(path, :exists) }
  io.save_new(path, contents) catch e {
    // If only the last sync failed, the file is in place, but might not last.
    if e.reason is not :exists and holds(path, contents) { io.remove(path) }
    fail e
  }
}

fn holds(path: Path, contents: [u8]) -> Bool {
  (io.read(path) catch _ { return false }) == contents
}

fn run(options: Options) {
  claim never uses files except [files.read, create_file]

  // There's no report unless the history was saved, and no file unless the amendment was accepted.
  claim before io.with_stdout(_) { options.save_history is none or save_history returned _ }
  claim before save_history(_, _, _) { ripple.amend_years returned _ }

  (history, amendment) = read_inputs(options) catch e {
    fail Failure { exit_code: 2, message: "{e}" }
  }

  report = ripple.amend_years(history, amendment) catch e {
    fail Failure { exit_code: 1, message: "{e}" }
  }

  output = if options.json { indented(report) } else { layout.report_text(report) }
  if options.save_history is some(file) { save_history(file.path(), history, report) }
  io.with_stdout(add => add(output)) catch e {
    fail Failure { exit_code: 3, message: "the output is incomplete: {e}" }
  }
}

fn main() -> u8 {
  options = cli.read<Options>("ripple") catch e { return cli.report(e) }
  run(options) catch failure {
    return io.report(failure.exit_code, "ripple: {system.unquoted_line(failure.message)}")
  }

  0
}
