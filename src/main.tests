// These tests run the real main on a simulated machine.
import server/scenarios { CommandResult, read_file, run_command, write_file }
import ./amendment { Amendment }
import ./history { BroughtForward }
import ./samples { after_filing }
import ./tax_year
import ./units { max_figure }

const example_history: [u8] = embed "../examples/history.json"
const example_amendment: Str = embed "../examples/amendment.json"
const example_report: Str = embed "../examples/report.txt"

fn with_tool(scene: fn()) {
  scenarios.run(main, autostart: false, () => {
    write_file("history", example_history)
    write_file("amendment", example_amendment)
    scene()
  })
}

test "the example prints its report" with scenarios {
  with_tool(() => {
    expect run_command("history amendment") == CommandResult { stdout: example_report }
  })
}

test "the report is written as JSON" with scenarios {
  with_tool(() => {
    report = json.decode<ripple.Report>(run_command("--json history amendment").stdout)
    expect report.changes.map(change => change.year) == [2021, 2022, 2023, 2025]
    expect report.changes.map(change => change.barred_refund) == [0, 1_000, 0, 0]
    expect report.balance == -1_600
    expect report.carryovers_after[1].expired == 1_400
  })
}

test "JSON always has the miscalculated years, but a report without them is still read"
    with scenarios {
  with_tool(() => {
    written = run_command("--json history amendment").stdout
    expect written.contains("\n  \"balance\": -1600.00,\n  \"miscalculated_years\": [],\n")
    older = written.replace(`"miscalculated_years": [],`, "")
    expect json.decode_strict<ripple.Report>(older) == json.decode<ripple.Report>(written)
  })
}

test "undoing an amendment takes back the refund that was paid, but not the barred one"
    with scenarios {
  with_tool(() => {
    first = json.decode<ripple.Report>(run_command("--json history amendment").stdout)
    write_file("refiled", json.encode(after_filing(json.decode<History>(example_history), first)))
    undo = run_command("--json refiled -", input: `{"year":2021,"deductions":80000}`)
    second = json.decode<ripple.Report>(undo.stdout)
    expect second.changes.map(change => change.corrected)
      == first.changes.map(change => change.filed)
    expect second.changes.map(change => change.balance) == [0, 0, 0, 1_600]
    expect second.changes.all(change => change.barred_refund == 0)
    expect second.carryovers_after == first.carryovers_before
  })
}

// Writes a history that starts in 2021, with a flat tax of 20% and losses that never expire. Each
// of `filed` is a return's JSON.
fn write_history(filed: [Str]) {
  years = List.filled_by(
    filed.size,
    at => `{"brackets": [{"over": 0, "rate": 0.2}], `
      + "\"year\": {2021 + at}, \"filed\": {filed[at]}}",
  )
  write_file("history", `{"rules": {"losses": [{}]}, "years": [` + years.join(", ") + "]}")
}

// Each folder is a case, with a history.json and an amendment.json. Where a test compares the whole
// report, that's report.txt or report.json. If the saved history is amended in its turn, there's
// also a second_amendment.json and a second_report.txt.
const case_files: [(Str, Str)] = embed "../test/cases/"

fn case_file(path: Str) -> Text {
  (_, contents) =
    case_files.first_where(((name, _)) => name == path) else panic("test/cases has no {path}")
  contents
}

// Puts a case's input in the files "history" and "amendment".
fn load_case(name: Str) {
  write_file("history", case_file("{name}/history.json"))
  write_file("amendment", case_file("{name}/amendment.json"))
}

// The result of a run that succeeds and prints this file of test/cases.
fn printed(path: Str) -> CommandResult { CommandResult { stdout: case_file(path) } }

// Loads a case and runs it. Its input stays in place for further runs.
fn expect_report(name: Str, options: Str = "") {
  load_case(name)
  expect run_command("{options} history amendment") == printed("{name}/report.txt")
}

fn expect_json_report(name: Str) {
  load_case(name)
  expect run_command("--json history amendment") == printed("{name}/report.json")
}

// Amends the history that a case has saved as next.json.
fn expect_second_report(name: Str) {
  expect run_command("next.json -", input: case_file("{name}/second_amendment.json"))
    == printed("{name}/second_report.txt")
}

const deducts_nothing = `{"income": 50000, "tax": 10000}`

test "a forgotten loss isn't passed off as claimed" with scenarios {
  with_tool(() => {
    expect_report("forgotten_loss")
    expect_json_report("forgotten_loss")
  })
}

test "a loss that's deducted a year late makes both years miscalculated" with scenarios {
  with_tool(() => expect_report("loss_deducted_a_year_late"))
}

test "a year is miscalculated even if the amendment makes its lines right" with scenarios {
  with_tool(() => expect_report("miscalculation_made_right"))
}

test "a wrong tax makes its year miscalculated, and a wrong income doesn't" with scenarios {
  with_tool(() => expect_report("wrong_tax_and_wrong_income"))
}

test "correct_miscalculations changes nothing if every year was filed right" with scenarios {
  with_tool(() => {
    expect_report("every_year_filed_right")
    correcting = `{"year": 2021, "deductions": 45000, "correct_miscalculations": true}`
    expect run_command("history -", input: correcting)
      == printed("every_year_filed_right/report.txt")
  })
}

fn refusal(exit_code: u8, message: Str) -> CommandResult {
  CommandResult { exit_code, stderr: "ripple: {message}\n" }
}

test "a bad amendment is refused with its reason" with scenarios {
  with_tool(() => {
    expect run_command("history x") == refusal(2, `"x": no such file or folder`)
    expect run_command("history -", input: `{"year":2019}`)
      == refusal(1, "there's no return for 2019 to amend")
    expect run_command("history -", input: `{"year":2021,"incme":1}`)
      == refusal(2, "in the amendment: line 1: incme isn't allowed here. Did you mean income?")
    expect run_command("history -", input: `{"year":2021,"deductions":-1}`)
      == refusal(2, `in the amendment: "deductions": must be 0 to 9000000000000`)
  })
}

test "an income out of range is refused with its range" with scenarios {
  with_tool(() => {
    load_case("every_year_filed_right")
    for income in ["9000000000001", "100000000000000000"] {
      expect run_command("history -", input: `{"year": 2022, "income": ` + income + "}")
        == refusal(2, `in the amendment: "income": must be -9000000000000 to 9000000000000`)
    }

    write_history([`{"income": -9000000000001, "tax": 0}`])
    expect run_command("history -", input: `{"year": 2021}`) == refusal(
      2,
      `in the history: "years[0].filed.income": must be -9000000000000 to 9000000000000`,
    )
  })
}

// Puts `number` in place of each number in a file in turn, and expects a refusal that gives that
// field and a range. `written` has every field, on a line of its own.
fn expect_each_range(file: Str, written: Str, number: Str) {
  lines = written.lines()
  for at, line in lines {
    (label, rest) = line.cut_text("\": ")
    value = (rest else continue).trim_suffix(",")
    if value.to_float() is none { continue }

    var changed: List<Text> = lines.map(each => "{each}")
    changed[at] = line.replace(value, number)
    write_file(file, changed.join("\n"))
    outcome = run_command("history amendment")
    expect outcome.exit_code == 2

    // A refusal has * for the name of a credit.
    field = label.trim().trim_prefix("\"").replace("research", "*")
    range = outcome.stderr.cut_text(": must be ").1 else ""
    expect outcome.stderr.contains(field)
    expect range.trim().split_text(" to ").map(end => end.to_int() is not none) == [true, true]
  }

  write_file(file, written)
}

test "every number in the input is refused with its range, if it's outside it" with scenarios {
  number = each("9000000000001", "-9000000000001")
  with_tool(() => {
    credits: tax_year.Credits = Map.of_pairs([("research", 1)])
    var history = json.decode<History>(example_history)
    history.years = [history.years[2]]
    history.brought_forward = [BroughtForward { origin: 2020, credits }]
    amendment = Amendment { year: 2023, income: 1, deductions: 1, credits_earned: credits }
    expect_each_range("history", json.pretty(json.encode(history)), number)
    expect_each_range("amendment", json.pretty(json.encode(amendment)), number)
  })
}

test "an income gets its range, however far outside it is and however it's written" with scenarios {
  sign = each("", "-")
  range = "must be -9000000000000 to 9000000000000"
  with_tool(() => {
    var incomes: List<Text> = ["{sign}{max_figure + 0.01}", "{sign}1.5E+30"]
    for zeros in [13, 16, 17, 19, 40, 400] {
      digits = "{sign}1" + "0".repeat(zeros)
      incomes += [copy digits, "\"{digits}\"", "{sign}1e{zeros}"]
    }

    for income in incomes {
      write_history([deducts_nothing])
      expect run_command("history -", input: `{"year": 2021, "income": ` + income + "}")
        == refusal(2, "in the amendment: \"income\": {range}")
      write_history([deducts_nothing, `{"tax": 0, "income": ` + income + "}"])
      expect run_command("history -", input: `{"year": 2021}`)
        == refusal(2, "in the history: \"years[1].filed.income\": {range}")
    }

    write_history([deducts_nothing])
    at_the_end = `{"year": 2021, "income": ` + "{sign}{max_figure}}"
    expect run_command("history -", input: at_the_end).exit_code == 0
  })
}

test "an income's range isn't given for any other fault" with scenarios {
  amendment = each(
    `{"year": 2021, "income": 1e-3}`,
    `{"year": 2021, "income": "1e3"}`,
    `{"year": 2021, "income": true}`,
    `{"year": 2021, "income": "100000000000000000 or so"}`,
    `{"year": 2021, "income": 1, "income": 1e30}`,
    `{"year": 2021, "deductions": 1e30}`,
    `{"year": 2021, "credits_earned": {"income": 1e30}}`,
    `{"corrections": [{"year": 2021, "credits_earned": {"income": 1e30}}]}`,
    `{"year": 2021, "credits_earned": {"a].filed.income": 1e30}}`,
  )
  with_tool(() => {
    outcome = run_command("history -", input: amendment)
    expect outcome.exit_code == 2 and not outcome.stderr.contains("-9000000000000")
    expect_bad_history(`"years"`, `"income": 1e30, "years"`, "isn't allowed here")
    expect_bad_history(`"income": 50000`, `"income": null`, "null")
  })
}

fn expect_bad_history(good: Str, bad: Str, reason: Str) {
  write_file("history", example_history.replace(good, bad))
  outcome = run_command("history amendment")
  expect outcome.exit_code == 2 and outcome.stdout == ""
  expect outcome.stderr.contains(reason)
}

test "a bad history is refused with its reason" with scenarios {
  with_tool(() => {
    expect_bad_history("2025", "2026", "in order and with no gap")
    expect_bad_history("2025", "2024", "in order and with no gap")
    expect_bad_history("0.25", "25", `"years[0].brackets[1].rate": must be 0 to 1`)
    expect_bad_history("2025", `2025, "barred_refund": 1`, "only a year that's closed_to_refunds")
    expect_bad_history(
      `"years"`,
      `"brought_forward": [{"origin": 2021}], "years"`,
      "before the first year",
    )
    expect_bad_history(
      `"years"`,
      `"brought_forward": [{"origin": 9}, {"origin": 9}], "years"`,
      "each origin once",
    )
  })
}

test "a barred refund of over 9 trillion is reported, but can't be fed back in" with scenarios {
  with_tool(() => {
    load_case("largest_barred_refund")
    answer = run_command("--json history amendment")
    left = json.decode<ripple.Report>(answer.stdout).changes[0].barred_refund
    expect left == 9_000_000_000_001
    expect_bad_history(
      "2025",
      `2025, "closed_to_refunds": true, "barred_refund": ` + "{left}",
      `"years[4].barred_refund": must be 0 to 9000000000000`,
    )
  })
}

// Changes one byte of the example, or cuts it off there.
test "a damaged history is answered or refused, and never panics" (position: u16, new_byte: u8?) {
  var source = copy example_history
  at = Int(position) % source.size
  if new_byte is some(byte) { source[at] = byte } else { source.truncate(at) }
  history = json.decode_strict<History>(source) catch _ { return }
  _ = ripple.amend(history, Amendment { year: 2021, deductions: 120_000 }) catch _ {}
}

test "deductions that move between two closed years leave nothing due" with scenarios {
  with_tool(() => expect_report("deductions_moved_between_closed_years"))
}

test "the share for miscalculations is printed first" with scenarios {
  with_tool(() => expect_report("share_for_forgotten_loss"))
}

test "in JSON, the share for miscalculations has no year" with scenarios {
  with_tool(() => expect_json_report("share_for_wrong_tax"))
}

test "a list of one gives the same report as the short form" with scenarios {
  with_tool(() => {
    load_case("forgotten_loss")
    list = `{"corrections": [{"year": 2022}], "correct_miscalculations": true}`
    expect run_command("history -", input: list) == printed("forgotten_loss/report.txt")
    expect run_command("--json history -", input: list) == printed("forgotten_loss/report.json")
  })
}

fn expect_invalid(amendment: Str, reason: Str) {
  expect run_command("history -", input: amendment) == refusal(2, "in the amendment: {reason}")
}

test "a year that's given twice is named" with scenarios {
  byte_order_mark = each("", "\u{feff}")
  with_tool(() => {
    load_case("deductions_moved_between_closed_years")
    expect_invalid(
      byte_order_mark
        + `{"corrections": [{"year": 2022, "income": 1000}, {"year": 2021},`
        + `{"year": 2022, "deductions": 0}]}`,
      `"corrections": 2022 is given twice`,
    )
  })
}

test "a bad list of corrections is refused with its reason" with scenarios {
  with_tool(() => {
    expect_invalid(`{"corrections": []}`, `"corrections": must be one or more, with each year once`)
    expect_invalid(`{"corrections": null}`, `"corrections": is null`)
    expect_invalid(`{"corrections": [{"year": 2021}]`, "must be JSON, but ends too soon")
    expect_invalid(`{"corrections": [{"income": 1}]}`, `"corrections[0].year": is needed`)
    expect_invalid(
      `{"corrections": [{"year": 2021}], "corrections": [{"year": 2022}]}`,
      `"corrections": appears twice`,
    )
    expect_invalid(
      `{"corrections": [{"year": 2021, "correct_miscalculations": true}]}`,
      `"corrections[0]": line 1: the name at column 33 isn't allowed here`,
    )
    for income in ["9000000000001", "-1e30"] {
      expect_invalid(
        `{"corrections": [{"year": 2021}, {"year": 2022, "income": ` + income + "}]}",
        `"corrections[1].income": must be -9000000000000 to 9000000000000`,
      )
    }
  })
}

test "the two forms of amendment can't be mixed" with scenarios {
  (name, value) = each(
    ("year", "2021"),
    ("income", "1"),
    ("income", "null"),
    ("deductions", "1"),
    ("credits_earned", `{}`),
    ("credits_earned", "null"),
  )
  with_tool(() => {
    list = `"corrections": [{"year": 2022}]`
    reason = "\"{name}\": isn't allowed beside corrections"
    expect_invalid("\{{list}, \"{name}\": {value}}", reason)
    expect_invalid("\{\"{name}\": {value}, {list}}", reason)
  })
}

const save = "--save-history next.json history -"

fn save_refusal(exit_code: u8, reason: Str) -> CommandResult {
  refusal(exit_code, "the history wasn't saved: {reason}")
}

// This has hidden files too, so it would show one that was left half written.
fn files() -> Map<Text, List<u8>> { scenarios.main_host().edit_disk(disk => disk.files) }

test "a second amendment starts from the history that the first one saved" with scenarios {
  with_tool(() => {
    expect_report("saved_and_amended_again", "--save-history next.json")

    before = files()
    expect run_command(save, input: `{"year": 2024, "income": 1000}`)
      == save_refusal(2, `"next.json": it already exists`)
    expect files() == before

    expect_second_report("saved_and_amended_again")
  })
}

test "README.md's two amendments in a row give what it shows" with scenarios {
  with_tool(() => {
    expect run_command(save, input: example_amendment) == CommandResult { stdout: example_report }
    second =
      `{"corrections": [{"year": 2022, "income": 105000}, {"year": 2025, "deductions": 30000}]}`
    expect run_command("--save-history third.json next.json -", input: second).stdout.lines()[..6]
      == [
        "Years to amend: 2022, 2023, 2025",
        "Net balance: nothing due",
        "",
        "What each correction adds to the balance",
        "  2022: +1,400.00",
        "  2025: -1,400.00",
      ]
  })
}

test "saving prints the usual report, and writes indented JSON even if no year is listed"
    with scenarios {
  format = each("", "--json")
  amendment = each(example_amendment, `{"year": 2021}`)
  with_tool(() => {
    usual = run_command("{format} history -", input: amendment)
    expect usual.exit_code == 0 and run_command("{format} {save}", input: amendment) == usual

    history = json.decode<History>(example_history)
    report = ripple.amend(history, json.decode<Amendment>(amendment))
    saved = read_file("next.json") else panic("it was saved")
    expect saved.starts_with("\{\n  \"rules\": \{\n    \"losses\": [\n")
    expect json.decode_strict<History>(saved) == after_filing(history, report)
    expect run_command("next.json -", input: amendment).stdout.starts_with("No year needs")
  })
}

test "any history reads back as it was written" (history: History) {
  expect decode_history(indented(history)) == history
}

test "the history that was read isn't replaced either" with scenarios {
  with_tool(() => {
    before = files()
    expect run_command("--save-history history history amendment")
      == save_refusal(2, `"history": it already exists`)
    expect files() == before
  })
}

test "a refused or invalid amendment saves nothing" with scenarios {
  with_tool(() => {
    load_case("deductions_moved_between_closed_years")
    before = files()
    expect run_command(
      save,
      input: `{"corrections": [{"year": 2021, "deductions": 60000}, {"year": 2023, "income": 1000}]}`,
    ) == refusal(1, "there's no return for 2023 to amend")
    expect run_command(save, input: `{"corrections": []}`).exit_code == 2
    expect files() == before
  })
}

test "a barred refund that a history can't hold saves nothing, and its year is named"
    with scenarios {
  with_tool(() => {
    load_case("largest_barred_refund")
    before = files()
    expect run_command("--save-history next.json history amendment") == save_refusal(
      1,
      "2020 would have a barred_refund of 9000000000001.00, "
        + "but a history can hold at most 9000000000000.00",
    )
    expect files() == before
  })
}

test "a missing folder or a full disk leaves no report and no file" with scenarios {
  with_tool(() => {
    before = files()
    expect run_command("--save-history lost/next.json history amendment")
      == save_refusal(3, `"lost/next.json": no such file or folder`)

    scenarios.main_host().edit_disk(disk => { disk.free_bytes = 100 })
    expect run_command(save, input: example_amendment)
      == save_refusal(3, `"next.json": the disk is full`)
    expect files() == before
  })
}

test "whichever change to the disk fails, there's no report and no file" with scenarios {
  changes_before = each(0..10)
  with_tool(() => {
    before = files()
    scenarios.main_host().edit_disk(disk => { disk.failing_changes = [changes_before] })
    outcome = run_command(save, input: example_amendment)
    has_failed = scenarios.main_host().edit_disk(disk => disk.failing_changes.is_empty())
    if has_failed {
      expect outcome.exit_code == 3 and outcome.stdout == ""
      expect files().keys() == before.keys()
    } else {
      expect outcome == CommandResult { stdout: example_report }
    }

    // The choices have to go past the last change.
    expect changes_before < 9 or not has_failed
  })
}

test "a failing disk never costs an existing file, even one with the same history" with scenarios {
  calls_before = each(0..20)
  with_tool(() => {
    expect run_command(save, input: example_amendment).exit_code == 0
    before = files()
    scenarios.main_host().edit_disk(disk => { disk.failing_calls = [calls_before] })
    expect run_command(save, input: example_amendment).stdout == ""
    expect files() == before
  })
}

test "a kill or a power loss leaves the whole history or none" with scenarios {
  with_tool(() => scenarios.check_all_or_nothing(save, input: example_amendment))
}

test "of two runs that save to one file at once, only one succeeds" with scenarios {
  with_tool(() => {
    scenarios.check_concurrent(
      save,
      save,
      first_input: example_amendment,
      second_input: `{"year": 2021}`,
    )
  })
}

test "returns that were filed in whole dollars are accepted" with scenarios {
  with_tool(() => expect_report("whole_dollar_returns"))
}

test "a whole-dollar year that was filed with cents is miscalculated" with scenarios {
  with_tool(() => {
    write_file(
      "history",
      case_file("whole_dollar_returns/history.json").replace("11001", "11000.66"),
    )
    expect run_command("history -", input: `{"year": 2023, "deductions": 1000}`) == refusal(
      1,
      "2022 was filed with tax 11000.66, but the figures and rules give 11001.00. "
        + "Check them, or set correct_miscalculations if the return itself is wrong",
    )
  })
}

test "a whole-dollar tax is rounded once, and the income stays as given" with scenarios {
  with_tool(() => expect_report("whole_dollar_tax_rounded_once"))
}

test "a loss ripples through whole-dollar years by its rounded deductions" with scenarios {
  with_tool(() => expect_report("whole_dollar_loss_deductions"))
}

test "whole-dollar credits keep their two decimal places in JSON" with scenarios {
  with_tool(() => expect_json_report("whole_dollar_credits_used"))
}

test "the cents that a whole-dollar year leaves go to a year that takes cents" with scenarios {
  with_tool(() => expect_report("whole_dollar_year_leaves_cents"))
}

test "a saved history keeps its years in whole dollars" with scenarios {
  with_tool(() => {
    expect_report("saved_in_whole_dollars", "--save-history next.json")
    expect_second_report("saved_in_whole_dollars")
  })
}

// The command wrote this history before a year could be in whole dollars.
test "a history that was saved without whole_dollars still opens, in cents" with scenarios {
  with_tool(() => {
    expect_report("saved_without_whole_dollars_field", "--save-history next.json")
    expect (read_file("next.json") else panic("it was saved")).contains(`"whole_dollars": false`)
  })
}

test "a null credit stays as filed" with scenarios {
  credits = each("null", `{"research": null}`)
  with_tool(() => {
    outcome = run_command("history -", input: `{"year": 2023, "credits_earned": ` + credits + "}")
    expect outcome.stderr == "" and outcome.stdout.starts_with("No year needs amendment.\n")

    expect_report("null_credits")
  })
}

test "any amendment reads back as it was written" (one: Amendment, several: MultiYearAmendment) {
  expect decode_amendment(indented(one)) == one.to_multi_year()
  expect decode_amendment(indented(several)) == several
}

test "a forgotten credit is refunded in its own year, and not spent in a closed one"
    with scenarios {
  with_tool(() => expect_report("credit_stays_out_of_closed_year"))
}

test "a return that used its own credit isn't miscalculated" with scenarios {
  with_tool(() => {
    expect_report("credit_filed_in_own_year")
    correcting = `{"year": 2023, "deductions": 1000, "correct_miscalculations": true}`
    expect run_command("history -", input: correcting)
      == printed("credit_filed_in_own_year/report.txt")
  })
}

test "a whole-dollar year uses its own credit up to its rounded line, and the rest goes back"
    with scenarios {
  with_tool(() => expect_report("credit_beyond_rounded_limit"))
}

test "a credit that an older one pushes out of its own year is carried back" with scenarios {
  with_tool(() => expect_json_report("credit_pushed_back_by_older_one"))
}

test "a credit needs the earlier years only if its own year leaves some unused" with scenarios {
  with_tool(() => {
    expect_report("credit_used_up_in_first_year")
    too_much = `{"year": 2022, "credits_earned": {"research": 10000.01}}`
    expect run_command("history -", input: too_much) == refusal(
      1,
      "the 2022 research credit is carried back to 2021, before the first year given. "
        + "Add the earlier years, or set skip_earlier_years if they can't use any of it",
    )
  })
}

test "a share is worked out as if the earlier years were skipped" with scenarios {
  with_tool(() => expect_report("share_skips_earlier_years"))
}
