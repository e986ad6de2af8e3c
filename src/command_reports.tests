// The reports that the command prints.
import json
import server/scenarios { run_command, write_file }
import ./history { History }
import ./main { example_history, expect_json_report, expect_report, load_case, printed, with_tool }
import ./ripple
import ./samples { after_filing }

// The report as JSON

test "the report is written as JSON" with scenarios {
  with_tool(() => {
    report = json.decode<ripple.Report>(run_command("--json history amendment").stdout)
    expect report.changes.map(change => change.year) == [2021, 2022, 2023, 2025]
    expect report.changes.map(change => change.barred_refund) == [0, 1_000, 0, 0]
    expect report.balance == -1_600
    expect report.carryovers_after[1].expired == 1_400
  })
}

test "JSON always has the miscalculated years, but a report without them is still read"
    with scenarios {
  with_tool(() => {
    written = run_command("--json history amendment").stdout
    expect written.contains("\n  \"balance\": -1600.00,\n  \"miscalculated_years\": [],\n")
    older = written.replace(`"miscalculated_years": [],`, "")
    expect json.decode_strict<ripple.Report>(older) == json.decode<ripple.Report>(written)
  })
}

// Losses and closed years

test "each loss that's brought forward follows the rule of its own year" with scenarios {
  with_tool(() => expect_report("losses_brought_forward"))
}

test "a loss that's carried back to a closed year is spent there, and frees a credit"
    with scenarios {
  with_tool(() => expect_report("loss_carried_back_to_closed_year"))
}

test "a loss whose carryback is waived goes forward" with scenarios {
  with_tool(() => expect_report("loss_carryback_waived"))
}

test "undoing an amendment takes back the refund that was paid, but not the barred one"
    with scenarios {
  with_tool(() => {
    first = json.decode<ripple.Report>(run_command("--json history amendment").stdout)
    write_file("refiled", json.encode(after_filing(json.decode<History>(example_history), first)))
    undo = run_command("--json refiled -", input: `{"year":2021,"deductions":80000}`)
    second = json.decode<ripple.Report>(undo.stdout)
    expect second.changes.map(change => change.corrected)
      == first.changes.map(change => change.filed)
    expect second.changes.map(change => change.balance) == [0, 0, 0, 1_600]
    expect second.changes.all(change => change.barred_refund == 0)
    expect second.carryovers_after == first.carryovers_before
  })
}

// Credits

test "of one year's credits, the one that expires sooner goes first, and then by name"
    with scenarios {
  with_tool(() => expect_report("credits_tied_in_one_year"))
}

test "a forgotten credit is refunded in its own year, and not spent in a closed one"
    with scenarios {
  with_tool(() => expect_report("credit_stays_out_of_closed_year"))
}

test "a return that used its own credit isn't miscalculated" with scenarios {
  with_tool(() => {
    expect_report("credit_filed_in_own_year")
    correcting = `{"year": 2023, "deductions": 1000, "correct_miscalculations": true}`
    expect run_command("history -", input: correcting)
      == printed("credit_filed_in_own_year/report.txt")
  })
}

test "a credit that an older one pushes out of its own year is carried back" with scenarios {
  with_tool(() => expect_json_report("credit_pushed_back_by_older_one"))
}

test "a credit that its own year uses up doesn't need the earlier years" with scenarios {
  with_tool(() => expect_report("credit_used_up_in_first_year"))
}

test "a null credit stays as filed" with scenarios {
  credits = each("null", `{"research": null}`)
  with_tool(() => {
    outcome = run_command("history -", input: `{"year": 2023, "credits_earned": ` + credits + "}")
    expect outcome.stderr == "" and outcome.stdout.starts_with("No year needs amendment.\n")

    expect_report("null_credits")
  })
}

// Miscalculated years

test "a forgotten loss isn't passed off as claimed" with scenarios {
  with_tool(() => {
    expect_report("forgotten_loss")
    expect_json_report("forgotten_loss")
  })
}

test "a loss that's deducted a year late makes both years miscalculated" with scenarios {
  with_tool(() => expect_report("loss_deducted_a_year_late"))
}

test "a year is miscalculated even if the amendment makes its lines right" with scenarios {
  with_tool(() => expect_report("miscalculation_made_right"))
}

test "a wrong tax makes its year miscalculated, and a wrong income doesn't" with scenarios {
  with_tool(() => expect_report("wrong_tax_and_wrong_income"))
}

test "correct_miscalculations changes nothing if every year was filed right" with scenarios {
  with_tool(() => {
    expect_report("every_year_filed_right")
    correcting = `{"year": 2021, "deductions": 45000, "correct_miscalculations": true}`
    expect run_command("history -", input: correcting)
      == printed("every_year_filed_right/report.txt")
  })
}

// Several corrections

test "a list of one gives the same report as the short form" with scenarios {
  with_tool(() => {
    load_case("forgotten_loss")
    list = `{"corrections": [{"year": 2022}], "correct_miscalculations": true}`
    expect run_command("history -", input: list) == printed("forgotten_loss/report.txt")
    expect run_command("--json history -", input: list) == printed("forgotten_loss/report.json")
  })
}

test "deductions that move between two closed years leave nothing due" with scenarios {
  with_tool(() => expect_report("deductions_moved_between_closed_years"))
}

test "the share for miscalculations is printed first" with scenarios {
  with_tool(() => expect_report("share_for_forgotten_loss"))
}

test "in JSON, the share for miscalculations has no year" with scenarios {
  with_tool(() => expect_json_report("share_for_wrong_tax"))
}

test "a share is worked out as if the earlier years were skipped" with scenarios {
  with_tool(() => expect_report("share_skips_earlier_years"))
}

// Whole dollars

test "returns that were filed in whole dollars are accepted" with scenarios {
  with_tool(() => expect_report("whole_dollar_returns"))
}

test "a whole-dollar tax is rounded once, and the income stays as given" with scenarios {
  with_tool(() => expect_report("whole_dollar_tax_rounded_once"))
}

test "a loss ripples through whole-dollar years by its rounded deductions" with scenarios {
  with_tool(() => expect_report("whole_dollar_loss_deductions"))
}

test "whole-dollar credits keep their two decimal places in JSON" with scenarios {
  with_tool(() => expect_json_report("whole_dollar_credits_used"))
}

test "the cents that a whole-dollar year leaves go to a year that takes cents" with scenarios {
  with_tool(() => expect_report("whole_dollar_year_leaves_cents"))
}

test "a whole-dollar year uses its own credit up to its rounded line, and the rest goes back"
    with scenarios {
  with_tool(() => expect_report("credit_beyond_rounded_limit"))
}

test "the cents that a whole-dollar year left count toward a carryback" with scenarios {
  with_tool(() => expect_json_report("whole_dollar_cents_join_carryback"))
}
