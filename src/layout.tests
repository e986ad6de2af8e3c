import ./amendment { Amendment, Correction, MultiYearAmendment }
import ./samples { history_of, solar }

fn text_for(amendment: Amendment) -> Text {
  report_text(ripple.amend(history_of([Return { income: 1_000, tax: 100 }]), amendment))
}

test "a report with nothing to list says so" {
  expect text_for(Amendment { year: 2020 }).lines() == [
    "No year needs amendment.",
    "",
    "Losses and credits before the amendment: none",
    "",
    "Losses and credits after the amendment: none",
  ]
}

test "extra tax is shown as due" {
  expect text_for(Amendment { year: 2020, income: 21_000 }).contains("  Balance: 2,000.00 due\n")
}

test "an earlier overpayment that's set against new tax is shown, with what's left of it" {
  var history = history_of([Return { income: 700, tax: 70 }])
  history.years[0].closed_to_refunds = true
  history.years[0].barred_refund = 30

  all_of_it = report_text(ripple.amend(history, Amendment { year: 2020, income: 1_100 }))
  expect all_of_it.lines()
    .has("  Balance: 10.00 due, after setting off 30.00 overpaid earlier (nothing stays overpaid)")

  part = report_text(ripple.amend(history, Amendment { year: 2020, income: 900 }))
  expect part.lines().has(
    "  Balance: nothing due, after setting off 20.00 overpaid earlier "
      + "(the year is closed, so 10.00 overpaid isn't refunded)"
  )
}

test "a credit that was never claimed is shown as filed at zero" {
  text = text_for(Amendment { year: 2020, credits_earned: solar(130) })
  rows = text.lines().map(line => line.words().list().join(" "))
  expect rows.has("Credit earned: solar 0.00 130.00 +130.00")
  expect rows.has("2020 solar credit 2022 130.00 100.00 0.00 30.00 2020: 100.00")
}

fn text_for_empty_corrections(filed: [Return]) -> Text {
  corrections = [Correction { year: 2021 }, Correction { year: 2020 }]
  amendment = MultiYearAmendment { corrections, correct_miscalculations: true }
  report_text(ripple.amend_years(history_of(filed), amendment))
}

test "each of several corrections has its share, even if no year is listed" {
  text = text_for_empty_corrections(List.filled(2, Return { income: 1_000, tax: 100 }))
  expect text.lines()[..6] == [
    "No year needs amendment.",
    "",
    "What each correction adds to the balance",
    "  2020: 0.00",
    "  2021: 0.00",
    "",
  ]
}

test "miscalculations that cancel out still have their share" {
  filed = [Return { income: 1_000, tax: 90 }, Return { income: 1_000, tax: 110 }]
  expect text_for_empty_corrections(filed).lines()[2..7] == [
    "Miscalculated as filed: 2020, 2021",
    "",
    "What each correction adds to the balance",
    "  Miscalculations: 0.00",
    "  2020: 0.00",
  ]
}
