// The input that the command refuses, and the reasons that it gives.
import json
import server/scenarios { CommandResult, run_command, write_file }
import ./amendment { Amendment }
import ./history { BroughtForward, History }
import ./main { case_file, example_history, load_case, refusal, with_tool }
import ./ripple
import ./tax_year
import ./units { max_figure }

fn lacks_2021(amount: Str) -> CommandResult {
  refusal(
    1,
    "the {amount} is carried back to 2021, before the first year given. "
      + "Add the earlier years, or set skip_earlier_years if they can't use any of it",
  )
}

fn expect_invalid(amendment: Str, reason: Str) {
  expect run_command("history -", input: amendment) == refusal(2, "in the amendment: {reason}")
}

fn expect_bad_history(good: Str, bad: Str, reason: Str) {
  write_file("history", example_history.replace(good, bad))
  outcome = run_command("history amendment")
  expect outcome.exit_code == 2 and outcome.stdout == ""
  expect outcome.stderr.contains(reason)
}

// Puts `number` in place of each number in a file in turn, and expects a refusal that gives that
// field and a range. `written` has every field, on a line of its own.
fn expect_each_range(file: Str, written: Str, number: Str) {
  lines = written.lines()
  for at, line in lines {
    (label, rest) = line.cut_text("\": ")
    value = (rest else continue).trim_suffix(",")
    if value.to_float() is none { continue }

    var changed: List<Text> = lines.map(each => "{each}")
    changed[at] = line.replace(value, number)
    write_file(file, changed.join("\n"))
    outcome = run_command("history amendment")
    expect outcome.exit_code == 2

    // A refusal has * for the name of a credit.
    field = label.trim().trim_prefix("\"").replace("research", "*")
    range = outcome.stderr.cut_text(": must be ").1 else ""
    expect outcome.stderr.contains(field)
    expect range.trim().split_text(" to ").map(end => end.to_int() is not none) == [true, true]
  }

  write_file(file, written)
}

// Writes a history that starts in 2021, with a flat tax of 20% and losses that never expire. Each
// of `filed` is a return's JSON.
fn write_history(filed: [Str]) {
  years = List.filled_by(
    filed.size,
    at => `{"brackets": [{"over": 0, "rate": 0.2}], `
      + "\"year\": {2021 + at}, \"filed\": {filed[at]}}",
  )
  write_file("history", `{"rules": {"losses": [{}]}, "years": [` + years.join(", ") + "]}")
}

const deducts_nothing = `{"income": 50000, "tax": 10000}`

// The history

test "a bad history is refused with its reason" with scenarios {
  with_tool(() => {
    expect_bad_history("2025", "2026", "in order and with no gap")
    expect_bad_history("2025", "2024", "in order and with no gap")
    expect_bad_history("0.25", "25", `"years[0].brackets[1].rate": must be 0 to 1`)
    expect_bad_history("2025", `2025, "barred_refund": 1`, "only a year that's closed_to_refunds")
    expect_bad_history(
      `"years"`,
      `"brought_forward": [{"origin": 2021}], "years"`,
      "before the first year",
    )
    expect_bad_history(
      `"years"`,
      `"brought_forward": [{"origin": 9}, {"origin": 9}], "years"`,
      "each origin once",
    )
  })
}

// Changes one byte of the example, or cuts it off there.
test "a damaged history is answered or refused, and never panics" (position: u16, new_byte: u8?) {
  var source = copy example_history
  at = Int(position) % source.size
  if new_byte is some(byte) { source[at] = byte } else { source.truncate(at) }
  history = json.decode_strict<History>(source) catch _ { return }
  _ = ripple.amend(history, Amendment { year: 2021, deductions: 120_000 }) catch _ {}
}

test "a whole-dollar year that was filed with cents is miscalculated" with scenarios {
  with_tool(() => {
    write_file(
      "history",
      case_file("whole_dollar_returns/history.json").replace("11001", "11000.66"),
    )
    expect run_command("history -", input: `{"year": 2023, "deductions": 1000}`) == refusal(
      1,
      "2022 was filed with tax 11000.66, but the figures and rules give 11001.00. "
        + "Check them, or set correct_miscalculations if the return itself is wrong",
    )
  })
}

// The amendment

test "a bad amendment is refused with its reason" with scenarios {
  with_tool(() => {
    expect run_command("history x") == refusal(2, `"x": no such file or folder`)
    expect run_command("history -", input: `{"year":2019}`)
      == refusal(1, "there's no return for 2019 to amend")
    expect run_command("history -", input: `{"year":2021,"incme":1}`)
      == refusal(2, "in the amendment: line 1: incme isn't allowed here. Did you mean income?")
    expect run_command("history -", input: `{"year":2021,"deductions":-1}`)
      == refusal(2, `in the amendment: "deductions": must be 0 to 9000000000000`)
  })
}

test "a bad list of corrections is refused with its reason" with scenarios {
  with_tool(() => {
    expect_invalid(`{"corrections": []}`, `"corrections": must be one or more, with each year once`)
    expect_invalid(`{"corrections": null}`, `"corrections": is null`)
    expect_invalid(`{"corrections": [{"year": 2021}]`, "must be JSON, but ends too soon")
    expect_invalid(`{"corrections": [{"income": 1}]}`, `"corrections[0].year": is needed`)
    expect_invalid(
      `{"corrections": [{"year": 2021}], "corrections": [{"year": 2022}]}`,
      `"corrections": appears twice`,
    )
    expect_invalid(
      `{"corrections": [{"year": 2021, "correct_miscalculations": true}]}`,
      `"corrections[0]": line 1: the name at column 33 isn't allowed here`,
    )
    for income in ["9000000000001", "-1e30"] {
      expect_invalid(
        `{"corrections": [{"year": 2021}, {"year": 2022, "income": ` + income + "}]}",
        `"corrections[1].income": must be -9000000000000 to 9000000000000`,
      )
    }
  })
}

test "a year that's given twice is named" with scenarios {
  byte_order_mark = each("", "\u{feff}")
  with_tool(() => {
    load_case("deductions_moved_between_closed_years")
    expect_invalid(
      byte_order_mark
        + `{"corrections": [{"year": 2022, "income": 1000}, {"year": 2021},`
        + `{"year": 2022, "deductions": 0}]}`,
      `"corrections": 2022 is given twice`,
    )
  })
}

test "the two forms of amendment can't be mixed" with scenarios {
  (name, value) = each(
    ("year", "2021"),
    ("income", "1"),
    ("income", "null"),
    ("deductions", "1"),
    ("credits_earned", `{}`),
    ("credits_earned", "null"),
  )
  with_tool(() => {
    list = `"corrections": [{"year": 2022}]`
    reason = "\"{name}\": isn't allowed beside corrections"
    expect_invalid("\{{list}, \"{name}\": {value}}", reason)
    expect_invalid("\{\"{name}\": {value}, {list}}", reason)
  })
}

test "a null beside corrections is refused, though the corrections are good" with scenarios {
  with_tool(() => {
    load_case("null_beside_corrections")
    expect run_command("history amendment")
      == refusal(2, `in the amendment: "credits_earned": isn't allowed beside corrections`)
  })
}

// Carrybacks to before the first year

test "a credit needs the earlier years if its own year leaves a cent unused" with scenarios {
  with_tool(() => {
    load_case("credit_used_up_in_first_year")
    too_much = `{"year": 2022, "credits_earned": {"research": 10000.01}}`
    expect run_command("history -", input: too_much) == lacks_2021("2022 research credit")
  })
}

test "a loss's carryback is refused ahead of an older credit's" with scenarios {
  with_tool(() => {
    load_case("loss_and_credit_need_earlier_years")
    expect run_command("history amendment") == lacks_2021("2023 loss")
  })
}

test "a filed credit's carryback is refused, though the amendment would end it" with scenarios {
  with_tool(() => {
    load_case("filed_credit_needs_earlier_years")
    expect run_command("history amendment") == lacks_2021("2022 research credit")
  })
}

// Numbers that are out of range

test "every number in the input is refused with its range, if it's outside it" with scenarios {
  number = each("9000000000001", "-9000000000001")
  with_tool(() => {
    credits: tax_year.Credits = Map.of_pairs([("research", 1)])
    var history = json.decode<History>(example_history)
    history.years = [history.years[2]]
    history.brought_forward = [BroughtForward { origin: 2020, credits }]
    amendment = Amendment { year: 2023, income: 1, deductions: 1, credits_earned: credits }
    expect_each_range("history", json.pretty(json.encode(history)), number)
    expect_each_range("amendment", json.pretty(json.encode(amendment)), number)
  })
}

test "an income out of range is refused with its range" with scenarios {
  with_tool(() => {
    load_case("every_year_filed_right")
    for income in ["9000000000001", "100000000000000000"] {
      expect run_command("history -", input: `{"year": 2022, "income": ` + income + "}")
        == refusal(2, `in the amendment: "income": must be -9000000000000 to 9000000000000`)
    }

    write_history([`{"income": -9000000000001, "tax": 0}`])
    expect run_command("history -", input: `{"year": 2021}`) == refusal(
      2,
      `in the history: "years[0].filed.income": must be -9000000000000 to 9000000000000`,
    )
  })
}

test "an income gets its range, however far outside it is and however it's written" with scenarios {
  sign = each("", "-")
  range = "must be -9000000000000 to 9000000000000"
  with_tool(() => {
    var incomes: List<Text> = ["{sign}{max_figure + 0.01}", "{sign}1.5E+30"]
    for zeros in [13, 16, 17, 19, 40, 400] {
      digits = "{sign}1" + "0".repeat(zeros)
      incomes += [copy digits, "\"{digits}\"", "{sign}1e{zeros}"]
    }

    for income in incomes {
      write_history([deducts_nothing])
      expect run_command("history -", input: `{"year": 2021, "income": ` + income + "}")
        == refusal(2, "in the amendment: \"income\": {range}")
      write_history([deducts_nothing, `{"tax": 0, "income": ` + income + "}"])
      expect run_command("history -", input: `{"year": 2021}`)
        == refusal(2, "in the history: \"years[1].filed.income\": {range}")
    }

    write_history([deducts_nothing])
    at_the_end = `{"year": 2021, "income": ` + "{sign}{max_figure}}"
    expect run_command("history -", input: at_the_end).exit_code == 0
  })
}

test "an income's range isn't given for any other fault" with scenarios {
  amendment = each(
    `{"year": 2021, "income": 1e-3}`,
    `{"year": 2021, "income": "1e3"}`,
    `{"year": 2021, "income": true}`,
    `{"year": 2021, "income": "100000000000000000 or so"}`,
    `{"year": 2021, "income": 1, "income": 1e30}`,
    `{"year": 2021, "deductions": 1e30}`,
    `{"year": 2021, "credits_earned": {"income": 1e30}}`,
    `{"corrections": [{"year": 2021, "credits_earned": {"income": 1e30}}]}`,
    `{"year": 2021, "credits_earned": {"a].filed.income": 1e30}}`,
  )
  with_tool(() => {
    outcome = run_command("history -", input: amendment)
    expect outcome.exit_code == 2 and not outcome.stderr.contains("-9000000000000")
    expect_bad_history(`"years"`, `"income": 1e30, "years"`, "isn't allowed here")
    expect_bad_history(`"income": 50000`, `"income": null`, "null")
  })
}

test "a barred refund of over 9 trillion is reported, but can't be fed back in" with scenarios {
  with_tool(() => {
    load_case("largest_barred_refund")
    answer = run_command("--json history amendment")
    left = json.decode<ripple.Report>(answer.stdout).changes[0].barred_refund
    expect left == 9_000_000_000_001
    expect_bad_history(
      "2025",
      `2025, "closed_to_refunds": true, "barred_refund": ` + "{left}",
      `"years[4].barred_refund": must be 0 to 9000000000000`,
    )
  })
}
