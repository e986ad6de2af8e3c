// ripple [--json] [--save-history FILE] HISTORY AMENDMENT
//
// The command that drives the library. It exits with 1 if the library refuses, 2 if the input can't
// be read or FILE exists, and 3 if output was lost or FILE can't be written.
import cli
import io
import json { Json }
import system
import ./amendment { Amendment, Correction, MultiYearAmendment, repeated_year }
import ./filing
import ./history { History }
import ./layout
import ./ripple { Report }
import ./units { max_figure }

// Amends the tax returns for one or more years, and lists every year that changes as a result.
data Options {
  history: cli.File,          // JSON with the filed returns, the brackets and the carry rules
  amendment: cli.FileOrDash,  // JSON with the corrected figures, or - for standard input
  json: Bool,                 // print the report as JSON
  save_history: cli.File?,    // write the resulting history to a new file
}

Options is cli.Cli {
  history as "HISTORY", amendment as "AMENDMENT", save_history as "--save-history FILE"
}

type Failure { exit_code: u8, message: Text }

fn read_input(path: Path?) -> List<u8> {
  io.reader_or_stdin(path).read_all() catch e { fail Failure { exit_code: 2, message: "{e}" } }
}

fn decode<T: Json + Owned>(source: [u8], what: Str) -> T {
  json.decode_strict<T>(source) catch e {
    fail Failure { exit_code: 2, message: "in the {what}: {explain(e, source)}" }
  }
}

// An amendment that has `corrections` is read as a list, and any other as the short form.
fn decode_amendment(source: [u8]) -> MultiYearAmendment {
  if parse_loosely(source) is some(document) and document.root().get("corrections") is not none {
    if find_clash(document.root()) is some(clash) {
      fail Failure { exit_code: 2, message: "in the amendment: {clash}" }
    }

    return decode<MultiYearAmendment>(source, "amendment")
  }

  decode<Amendment>(source, "amendment").to_multi_year()
}

// What's wrong with malformed JSON is left for `decode` to say.
fn parse_loosely(source: [u8]) -> json.Doc? {
  options = json.Options { allow_duplicates: true, keep_deeper_raw: true }
  json.parse_with(source, options) catch _ { return none }
}

// `decode` would refuse these too, but without naming the field or the year.
fn find_clash(amendment: json.Node) -> Text? {
  for name in ["year", "income", "deductions", "credits_earned"] {
    if amendment.get(name) is not none { return "\"{name}\": isn't allowed beside corrections" }
  }

  corrections = amendment.at("corrections").decode<List<Correction>>() catch _ { return none }
  "\"corrections\": {try repeated_year(corrections)} is given twice"
}

// The JSON reader gives an income's range itself, unless the number is too large even for a Money.
fn explain(e: json.Error, source: [u8]) -> Text {
  // In this form of the path, a credit's name or an unknown field can't pass for an income.
  path = e.logged_path()
  is_income = path == "income" or path.ends_with(".income")
  if is_income and e.cause is :invalid and e.offset is some(at) and is_huge(source[at..]) {
    most = max_figure.text().without_trailing_zeros()
    return "\"{path}\": must be -{most} to {most}"
  }

  "{e}"
}

const value_ends = ascii_set(",}")

// Whether `rest` begins with a JSON number, in quotes or not, that's beyond the largest figure.
fn is_huge(rest: [u8]) -> Bool {
  value = rest[..rest.find_in(value_ends) else rest.size].trim().trim_chars("\"").utf8_lossy()
  number = value.parse_float() catch e { return e is :too_large }
  number.abs() > F64(max_figure.units) / 100.0
}

fn indented<T: Json>(value: T) -> Text { json.pretty(json.encode(value)) + "\n" }

fn not_saved(exit_code: u8, reason: Str) -> Failure {
  Failure { exit_code, message: "the history wasn't saved: {reason}" }
}

fn save_history(path: Path, history: History, report: Report) {
  next = filing.history_after(history, report) catch e { fail not_saved(1, "{e}") }
  create_file(path, indented(next)) catch e {
    fail not_saved(if e.reason is :exists { 2 } else { 3 }, "{e}")
  }
}

fn create_file(path: Path, contents: [u8]) {
  // A file that was already there is never replaced, changed or removed.
  claim never uses files except [files.read, io.save_new, io.remove]
  claim before io.remove(removed, _) { io.exists(removed) returned false }

  if io.exists(path) { fail io.error(path, :exists) }
  io.save_new(path, contents) catch e {
    // If only the last sync failed, the file is in place, but might not last.
    if e.reason is not :exists and holds(path, contents) { io.remove(path) }
    fail e
  }
}

fn holds(path: Path, contents: [u8]) -> Bool {
  (io.read(path) catch _ { return false }) == contents
}

fn run(options: Options) {
  claim never uses files except [files.read, create_file]

  // There's no report unless the history was saved, and no file unless the amendment was accepted.
  claim before io.with_stdout(_) { options.save_history is none or save_history returned _ }
  claim before save_history(_, _, _) { ripple.amend_years returned _ }

  history = decode<History>(read_input(options.history.path()), "history")
  amendment = decode_amendment(read_input(options.amendment.path()))
  report = ripple.amend_years(history, amendment) catch e {
    fail Failure { exit_code: 1, message: "{e}" }
  }

  output = if options.json { indented(report) } else { layout.report_text(report) }
  if options.save_history is some(file) { save_history(file.path(), history, report) }
  io.with_stdout(add => add(output)) catch e {
    fail Failure { exit_code: 3, message: "the output is incomplete: {e}" }
  }
}

fn main() -> u8 {
  options = cli.read<Options>("ripple") catch e { return cli.report(e) }
  run(options) catch failure {
    return io.report(failure.exit_code, "ripple: {system.unquoted_line(failure.message)}")
  }

  0
}
