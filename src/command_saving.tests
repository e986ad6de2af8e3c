// What --save-history writes, and what it leaves when it fails.
import json
import server/scenarios { CommandResult, read_file, run_command }
import ./amendment { Amendment }
import ./history { History }
import ./main {
  case_file, example_amendment, example_history, example_report, expect_report, load_case, printed,
  refusal, with_tool,
}
import ./ripple
import ./samples { after_filing }

const save = "--save-history next.json history -"

fn save_refusal(exit_code: u8, reason: Str) -> CommandResult {
  refusal(exit_code, "the history wasn't saved: {reason}")
}

// This has hidden files too, so it would show one that was left half written.
fn files() -> Map<Text, List<u8>> { scenarios.main_host().edit_disk(disk => disk.files) }

// Amends the history that a case has saved as next.json.
fn expect_second_report(name: Str) {
  expect run_command("next.json -", input: case_file("{name}/second_amendment.json"))
    == printed("{name}/second_report.txt")
}

// What's saved

test "saving prints the usual report, and writes indented JSON even if no year is listed"
    with scenarios {
  format = each("", "--json")
  amendment = each(example_amendment, `{"year": 2021}`)
  with_tool(() => {
    usual = run_command("{format} history -", input: amendment)
    expect usual.exit_code == 0 and run_command("{format} {save}", input: amendment) == usual

    history = json.decode<History>(example_history)
    report = ripple.amend(history, json.decode<Amendment>(amendment))
    saved = read_file("next.json") else panic("it was saved")
    expect saved.starts_with("\{\n  \"rules\": \{\n    \"losses\": [\n")
    expect json.decode_strict<History>(saved) == after_filing(history, report)
    expect run_command("next.json -", input: amendment).stdout.starts_with("No year needs")
  })
}

test "a second amendment starts from the history that the first one saved" with scenarios {
  with_tool(() => {
    expect_report("saved_and_amended_again", "--save-history next.json")

    before = files()
    expect run_command(save, input: `{"year": 2024, "income": 1000}`)
      == save_refusal(2, `"next.json": it already exists`)
    expect files() == before

    expect_second_report("saved_and_amended_again")
  })
}

test "a saved history keeps its years in whole dollars" with scenarios {
  with_tool(() => {
    expect_report("saved_in_whole_dollars", "--save-history next.json")
    expect_second_report("saved_in_whole_dollars")
  })
}

// The command wrote this history before a year could be in whole dollars.
test "a history that was saved without whole_dollars still opens, in cents" with scenarios {
  with_tool(() => {
    expect_report("saved_without_whole_dollars_field", "--save-history next.json")
    expect (read_file("next.json") else panic("it was saved")).contains(`"whole_dollars": false`)
  })
}

// Refusals

test "the history that was read isn't replaced either" with scenarios {
  with_tool(() => {
    before = files()
    expect run_command("--save-history history history amendment")
      == save_refusal(2, `"history": it already exists`)
    expect files() == before
  })
}

test "a refused or invalid amendment saves nothing" with scenarios {
  with_tool(() => {
    load_case("deductions_moved_between_closed_years")
    before = files()
    expect run_command(
      save,
      input: `{"corrections": [{"year": 2021, "deductions": 60000}, {"year": 2023, "income": 1000}]}`,
    ) == refusal(1, "there's no return for 2023 to amend")
    expect run_command(save, input: `{"corrections": []}`).exit_code == 2
    expect files() == before
  })
}

test "a barred refund that a history can't hold saves nothing, and its year is named"
    with scenarios {
  with_tool(() => {
    load_case("largest_barred_refund")
    before = files()
    expect run_command("--save-history next.json history amendment") == save_refusal(
      1,
      "2020 would have a barred_refund of 9000000000001.00, "
        + "but a history can hold at most 9000000000000.00",
    )
    expect files() == before
  })
}

// Failing disks, crashes and races

test "a missing folder or a full disk leaves no report and no file" with scenarios {
  with_tool(() => {
    before = files()
    expect run_command("--save-history lost/next.json history amendment")
      == save_refusal(3, `"lost/next.json": no such file or folder`)

    scenarios.main_host().edit_disk(disk => { disk.free_bytes = 100 })
    expect run_command(save, input: example_amendment)
      == save_refusal(3, `"next.json": the disk is full`)
    expect files() == before
  })
}

test "whichever change to the disk fails, there's no report and no file" with scenarios {
  changes_before = each(0..10)
  with_tool(() => {
    before = files()
    scenarios.main_host().edit_disk(disk => { disk.failing_changes = [changes_before] })
    outcome = run_command(save, input: example_amendment)
    has_failed = scenarios.main_host().edit_disk(disk => disk.failing_changes.is_empty())
    if has_failed {
      expect outcome.exit_code == 3 and outcome.stdout == ""
      expect files().keys() == before.keys()
    } else {
      expect outcome == CommandResult { stdout: example_report }
    }

    // The choices have to go past the last change.
    expect changes_before < 9 or not has_failed
  })
}

test "a failing disk never costs an existing file, even one with the same history" with scenarios {
  calls_before = each(0..20)
  with_tool(() => {
    expect run_command(save, input: example_amendment).exit_code == 0
    before = files()
    scenarios.main_host().edit_disk(disk => { disk.failing_calls = [calls_before] })
    expect run_command(save, input: example_amendment).stdout == ""
    expect files() == before
  })
}

test "a kill or a power loss leaves the whole history or none" with scenarios {
  with_tool(() => scenarios.check_all_or_nothing(save, input: example_amendment))
}

test "of two runs that save to one file at once, only one succeeds" with scenarios {
  with_tool(() => {
    scenarios.check_concurrent(
      save,
      save,
      first_input: example_amendment,
      second_input: `{"year": 2021}`,
    )
  })
}
