import ./amendment { Amendment }
import ./ripple { amend }
import ./samples { history_of }
import ./tax_year { Return }

// Two closed years that each paid 100 in tax, and `barred_refund` beyond that.
fn overpaid(barred_refund: Amount) -> History {
  var history = history_of(List.filled(2, Return { income: 1_000, tax: 100 }))
  for edit year in history.years {
    year.closed_to_refunds = true
    year.barred_refund = barred_refund
  }

  history
}

fn after_halving(history: History, year: Year) -> History {
  history_after(history, amend(history, Amendment { year, income: 500 }))
}

test "a listed year gets its corrected return and barred refund, and the rest is kept" {
  var expected = overpaid(7)
  expected.years[1].filed = Return { income: 500, tax: 50 }
  expected.years[1].barred_refund = 57
  expect after_halving(overpaid(7), 2021) == expected
}

test "a barred refund is held up to the largest figure, and beyond that its year is named" {
  expect after_halving(overpaid(max_figure - 50), 2021).years[1].barred_refund == max_figure
  expect after_halving(overpaid(max_figure - 49.99), 2021) fails RefundTooLarge {
    year: 2021,
    barred_refund: 9_000_000_000_000.01,
  }
}

test "of several barred refunds that are too large, the earliest is named" {
  history = overpaid(max_figure)
  report = amend(history, Amendment { year: 2021, income: -500 })
  expect report.changes.size == 2
  expect history_after(history, report) fails RefundTooLarge { year: 2020, .. }
}

test "a report that has been filed can't be filed again" {
  report = amend(overpaid(0), Amendment { year: 2020, income: 500 })
  expect is_report_on(overpaid(0), report.changes)
  expect not is_report_on(history_after(overpaid(0), report), report.changes)
}
