// Runs the real main on a simulated machine. The helpers here also serve command_reports.tests,
// command_refusals.tests and command_saving.tests.
import server/scenarios { CommandResult, run_command, write_file }
import ./amendment { Amendment }

pub const example_history: [u8] = embed "../examples/history.json"
pub const example_amendment: Str = embed "../examples/amendment.json"
pub const example_report: Str = embed "../examples/report.txt"

// Each folder is a case, with a history.json and an amendment.json. Where a test compares the whole
// report, that's report.txt or report.json. If the saved history is amended in its turn, there's
// also a second_amendment.json and a second_report.txt.
const case_files: [(Str, Str)] = embed "../test/cases/"

// The files "history" and "amendment" start out as the example's.
pub fn with_tool(scene: fn()) {
  scenarios.run(main, autostart: false, () => {
    write_file("history", example_history)
    write_file("amendment", example_amendment)
    scene()
  })
}

pub fn case_file(path: Str) -> Text {
  (_, contents) =
    case_files.first_where(((name, _)) => name == path) else panic("test/cases has no {path}")
  contents
}

// Puts a case's input in the files "history" and "amendment".
pub fn load_case(name: Str) {
  write_file("history", case_file("{name}/history.json"))
  write_file("amendment", case_file("{name}/amendment.json"))
}

// The result of a run that succeeds and prints this file of test/cases.
pub fn printed(path: Str) -> CommandResult { CommandResult { stdout: case_file(path) } }

pub fn refusal(exit_code: u8, message: Str) -> CommandResult {
  CommandResult { exit_code, stderr: "ripple: {message}\n" }
}

// Loads a case and runs it. Its input stays in place for further runs.
pub fn expect_report(name: Str, options: Str = "") {
  load_case(name)
  expect run_command("{options} history amendment") == printed("{name}/report.txt")
}

pub fn expect_json_report(name: Str) {
  load_case(name)
  expect run_command("--json history amendment") == printed("{name}/report.json")
}

test "the example prints its report" with scenarios {
  with_tool(() => {
    expect run_command("history amendment") == CommandResult { stdout: example_report }
  })
}

test "README.md's two amendments in a row give what it shows" with scenarios {
  with_tool(() => {
    expect run_command("--save-history second.json history amendment")
      == CommandResult { stdout: example_report }
    second =
      `{"corrections": [{"year": 2022, "income": 105000}, {"year": 2025, "deductions": 30000}]}`
    expect run_command("--save-history third.json second.json -", input: second).stdout.lines()[..6]
      == [
        "Years to amend: 2022, 2023, 2025",
        "Net balance: nothing due",
        "",
        "What each correction adds to the balance",
        "  2022: +1,400.00",
        "  2025: -1,400.00",
      ]
  })
}

test "any history reads back as it was written" (history: History) {
  expect decode_history(indented(history)) == history
}

test "any amendment reads back as it was written" (one: Amendment, several: MultiYearAmendment) {
  expect decode_amendment(indented(one)) == one.to_multi_year()
  expect decode_amendment(indented(several)) == several
}
