// These tests run the real main on a simulated machine.
import server/scenarios { CommandResult, run_command, write_file }
import ./samples { after_filing }

const example_history: [u8] = embed "../examples/history.json"
const example_amendment: [u8] = embed "../examples/amendment.json"
const example_report: [u8] = embed "../examples/report.txt"

fn with_tool(scene: fn()) {
  scenarios.run(main, autostart: false, () => {
    write_file("history", example_history)
    write_file("amendment", example_amendment)
    scene()
  })
}

test "the example prints its report" with scenarios {
  with_tool(() => {
    expect run_command("history amendment") == CommandResult { stdout: example_report.utf8_lossy() }
  })
}

test "the report is written as JSON" with scenarios {
  with_tool(() => {
    report = json.decode<ripple.Report>(run_command("--json history amendment").stdout)
    expect report.changes.map(change => change.year) == [2021, 2022, 2023, 2025]
    expect report.changes.map(change => change.barred_refund) == [0, 1_000, 0, 0]
    expect report.balance == -1_600
    expect report.carryovers_after[1].expired == 1_400
  })
}

test "undoing an amendment takes back the refund that was paid, but not the barred one"
    with scenarios {
  with_tool(() => {
    first = json.decode<ripple.Report>(run_command("--json history amendment").stdout)
    write_file("refiled", json.encode(after_filing(json.decode<History>(example_history), first)))
    undo = run_command("--json refiled -", input: `{"year":2021,"deductions":80000}`)
    second = json.decode<ripple.Report>(undo.stdout)
    expect second.changes.map(change => change.corrected)
      == first.changes.map(change => change.filed)
    expect second.changes.map(change => change.balance) == [0, 0, 0, 1_600]
    expect second.changes.all(change => change.barred_refund == 0)
    expect second.carryovers_after == first.carryovers_before
  })
}

fn refusal(exit_code: u8, message: Str) -> CommandResult {
  CommandResult { exit_code, stderr: "ripple: {message}\n" }
}

test "a bad amendment is refused with its reason" with scenarios {
  with_tool(() => {
    expect run_command("history x") == refusal(2, `"x": no such file or folder`)
    expect run_command("history -", input: `{"year":2019}`)
      == refusal(1, "there's no return for 2019 to amend")
    expect run_command("history -", input: `{"year":2021,"incme":1}`)
      == refusal(2, "in the amendment: line 1: incme isn't allowed here. Did you mean income?")
    expect run_command("history -", input: `{"year":2021,"deductions":-1}`)
      == refusal(2, `in the amendment: "deductions": must be 0 to 9000000000000`)
  })
}

fn expect_bad_history(good: Str, bad: Str, reason: Str) {
  write_file("history", example_history.replace(good, bad))
  outcome = run_command("history amendment")
  expect outcome.exit_code == 2 and outcome.stdout == ""
  expect outcome.stderr.contains(reason)
}

test "a bad history is refused with its reason" with scenarios {
  with_tool(() => {
    expect_bad_history("2025", "2026", "in order and with no gap")
    expect_bad_history("2025", "2024", "in order and with no gap")
    expect_bad_history("0.25", "25", `"years[0].brackets[1].rate": must be 0 to 1`)
    expect_bad_history("2025", `2025, "barred_refund": 1`, "only a year that's closed_to_refunds")
    expect_bad_history(
      `"years"`,
      `"brought_forward": [{"origin": 2021}], "years"`,
      "before the first year",
    )
    expect_bad_history(
      `"years"`,
      `"brought_forward": [{"origin": 9}, {"origin": 9}], "years"`,
      "each origin once",
    )
  })
}

test "a barred refund of over 9 trillion is reported, but can't be fed back in" with scenarios {
  with_tool(() => {
    write_file(
      "history",
      `{"years": [{"year": 2020, "brackets": [{"over": 0, "rate": 1}], "closed_to_refunds": true,`
        + `"barred_refund": 9000000000000, "filed": {"income": 1, "tax": 1}}]}`,
    )
    answer = run_command("--json history -", input: `{"year":2020,"income":0}`)
    left = json.decode<ripple.Report>(answer.stdout).changes[0].barred_refund
    expect left == 9_000_000_000_001
    expect_bad_history(
      "2025",
      `2025, "closed_to_refunds": true, "barred_refund": ` + "{left}",
      `"years[4].barred_refund": must be 0 to 9000000000000`,
    )
  })
}

// Changes one byte of the example, or cuts it off there.
test "a damaged history is answered or refused, and never panics" (position: u16, new_byte: u8?) {
  var source = copy example_history
  at = Int(position) % source.size
  if new_byte is some(byte) { source[at] = byte } else { source.truncate(at) }
  history = json.decode_strict<History>(source) catch _ { return }
  _ = ripple.amend(history, Amendment { year: 2021, deductions: 120_000 }) catch _ {}
}
