import ./carry_rules { Rule }
import ./samples { after_filing, history_of, solar }

// The 2020 loss covers 2021 and half of 2022. The 2021 credit is used in 2022 and 2023.
const start_up = history_of([
  Return { income: -1_500, tax: 0 },
  Return { income: 1_000, credits_earned: solar(120), loss_deduction: 1_000, tax: 0 },
  Return { income: 1_000, loss_deduction: 500, credits_used: 50, tax: 0 },
  Return { income: 1_000, credits_used: 70, tax: 30 },
  Return { income: 1_000, tax: 100 },
])

fn Report.balances(self) -> List<(Int, Money)> {
  @changes.map(change => (Int(change.year), change.balance))
}

test "a smaller loss uses a credit sooner, so a later year owes tax" {
  report = amend(start_up, Amendment { year: 2020, income: -1_200 })
  expect report.balances() == [(2020, 0), (2022, 0), (2023, 30)]
  expect report.changes[2].filed == Return { income: 1_000, credits_used: 70, tax: 30 }
  expect report.changes[2].corrected == Return { income: 1_000, credits_used: 40, tax: 60 }
}

test "a larger loss brings refunds, and lets a credit expire" {
  report = amend(start_up, Amendment { year: 2020, deductions: 2_000 })
  expect report.balances() == [(2020, 0), (2022, 0), (2023, -30), (2024, -50)]
  expect report.balance == -80
  expect report.carryovers_before.map(each => each.expired) == [0, 0]
  expect report.carryovers_after.map(each => each.expired) == [0, 120]
}

test "a new loss ripples back into earlier years" {
  report = amend(start_up, Amendment { year: 2024, income: -100 })
  expect report.balances() == [(2022, 0), (2023, -10), (2024, -100)]
}

test "a credit can be withdrawn" {
  report = amend(start_up, Amendment { year: 2021, credits_earned: solar(0) })
  expect report.balances() == [(2021, 0), (2022, 50), (2023, 70)]
}

test "withdrawing a credit under a misspelled name is refused" {
  misspelled = Amendment { year: 2021, credits_earned: Map.of_pairs([("soler", 0)]) }
  expect amend(start_up, misspelled) fails :no_rule(:credit("soler"), 2021)
}

test "a return's own zero can be repeated, though that credit has no rule" {
  no_wind: tax_year.Credits = Map.of_pairs([("wind", 0)])
  history = history_of([Return { income: 0, credits_earned: no_wind, tax: 0 }])
  expect amend(history, Amendment { year: 2020, credits_earned: no_wind }).changes.is_empty()
}

test "an amendment that changes nothing lists no year" {
  report = amend(start_up, Amendment { year: 2022, income: 1_000, credits_earned: solar(0) })
  expect report.changes.is_empty()
  expect report.carryovers_after == report.carryovers_before
}

test "only a year in the history can be amended" {
  expect amend(start_up, Amendment { year: 2019 }) fails :no_such_year(2019)
}

fn History.closing(self, year: Year) -> History {
  History {
    ..self,
    years: @years.map(other => TaxYear { ..other, closed_to_refunds: other.year == year }),
  }
}

test "a closed year yields no refund, but its carryovers flow onward" {
  report = amend(start_up.closing(2023), Amendment { year: 2020, deductions: 2_000 })
  expect report.balances() == [(2020, 0), (2022, 0), (2023, 0), (2024, -50)]
  expect report.changes[2].barred_refund == 30
  expect report.balance == -50
}

test "a closed year still owes extra tax" {
  expect amend(start_up.closing(2023), Amendment { year: 2020, income: -1_200 }).balance == 30
}

test "a loss carried back to a closed year is spent there, unless the carryback is waived" {
  var history = history_of(List.filled(4, Return { income: 1_000, tax: 100 })).closing(2020)
  new_loss = Amendment { year: 2022, income: -600 }
  expect amend(history, new_loss).balances() == [(2020, 0), (2022, -100)]

  history.rules.losses = [
    Rule { carry_back: 2, expires_after: 20 },
    Rule { from: 2022, expires_after: 20 },
    Rule { from: 2023, carry_back: 2, expires_after: 20 },
  ]
  expect amend(history, new_loss).balances() == [(2022, -100), (2023, -60)]
}

test "tax that was never refunded isn't charged again" {
  open = history_of([Return { income: 700, tax: 70 }])
  overpaid = History {
    years: [TaxYear { ..open.years[0], closed_to_refunds: true, barred_refund: 30 }],
  }

  partly = amend(overpaid, Amendment { year: 2020, income: 900 })
  expect partly.balance == 0 and partly.changes[0].barred_refund == 10
  beyond = amend(overpaid, Amendment { year: 2020, income: 1_100 })
  expect beyond.balance == 10 and beyond.changes[0].barred_refund == 0
}

test "a closed year that's amended again and again is paid for once, at its highest tax" {
  var history = start_up.closing(2023)
  var paid: Money = 30
  steps: List<(Amendment, Money, Money)> = [
    (Amendment { year: 2020, deductions: 2_000 }, 0, 30),  // The refund is barred,
    (Amendment { year: 2020, deductions: 0 }, 30, 30),     // so undoing this costs nothing.
    (Amendment { year: 2023, income: 800 }, 10, 30),
    (Amendment { year: 2023, income: 900 }, 20, 30),
    (Amendment { year: 2021, credits_earned: solar(0) }, 90, 90),
  ]
  for (amendment, tax, paid_by_then) in steps {
    report = amend(history, amendment)
    history = after_filing(history, report)
    paid += report.changes.sum(change => if change.year == 2023 { change.balance } else { 0 })
    expect history.years[3].filed.tax == tax
    expect paid == paid_by_then
    expect history.years[3].barred_refund == paid - tax
  }
}

test "a filed line that doesn't follow from the rules is refused" {
  amendment = Amendment { year: 2020 }
  expect amend(history_of([Return { income: 100, tax: 10.01 }]), amendment) fails :miscalculated(
    2020,
    "tax",
    10.01,
    10,
  )
  expect amend(
    history_of([Return { income: 100, credits_used: 5, tax: 5 }]),
    amendment,
  ) fails :miscalculated(2020, "credits_used", 5, 0)
}

test "a forgotten carryover is corrected only on request" {
  forgot = history_of([Return { income: -400, tax: 0 }, Return { income: 1_000, tax: 100 }])
  expect amend(forgot, Amendment { year: 2021 }) fails :miscalculated(
    2021,
    "loss_deduction",
    0,
    400,
  )
  report = amend(forgot, Amendment { year: 2021, correct_miscalculations: true })
  expect report.balances() == [(2021, -40)]
}

// The 2020 loss is used in 2021, and both years are closed.
fn two_closed_years() -> History {
  var history = history_of([
    Return { income: 500, deductions: 800, tax: 0 },
    Return { income: 700, deductions: 200, loss_deduction: 300, tax: 20 },
  ])
  for edit year in history.years { year.closed_to_refunds = true }
  history
}

const deductions_moved = MultiYearAmendment {
  corrections: [
    Correction { year: 2021, deductions: 400 },
    Correction { year: 2020, deductions: 600 },
  ],
}

test "moving deductions between closed years costs nothing, if both are corrected together" {
  first = amend(two_closed_years(), Amendment { year: 2020, deductions: 600 })
  second = amend(after_filing(two_closed_years(), first), Amendment { year: 2021, deductions: 400 })
  expect first.balance + second.balance == 20

  together = amend_years(two_closed_years(), deductions_moved)
  expect together.balances() == [(2020, 0), (2021, 0)]
  expect together.changes.all(change => change.barred_refund == 0)
  expect together.by_correction
    == [Share { year: 2020, balance: 20 }, Share { year: 2021, balance: -20 }]
}

test "a year that two corrections leave as it was filed isn't listed" {
  history = history_of([
    Return { income: -100, tax: 0 },
    Return { income: -50, tax: 0 },
    Return { income: 500, loss_deduction: 150, tax: 35 },
  ])
  corrections = [Correction { year: 2020, income: -70 }, Correction { year: 2021, income: -80 }]
  expect amend_years(history, MultiYearAmendment { corrections }).balances()
    == [(2020, 0), (2021, 0)]
}

test "one correction that's refused refuses them all" {
  corrections = [Correction { year: 2020, income: 0 }, Correction { year: 2025 }]
  expect amend_years(start_up, MultiYearAmendment { corrections }) fails :no_such_year(2025)
}
