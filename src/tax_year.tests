import ./brackets { Bracket }
import ./history { BroughtForward }
import ./ledger
import ./samples { history_of, solar }

const year_2020 = TaxYear {
  year: 2020,
  brackets: [Bracket { over: 0, rate: 0.20 }],
  filed: Return { income: 1_200, deductions: 200, tax: 200 },
}

fn prepared(year: TaxYear, loss: Amount, credit: Amount) -> Return {
  var history = history_of([year.filed])
  history.years = [year]
  history.brought_forward = [BroughtForward { origin: 2019, loss, credits: solar(credit) }]
  ledger.compute(history, [year.filed]).prepared[0]
}

test "losses come off the income, and then credits come off the tax" {
  expect prepared(year_2020, 400, 50)
    == Return { ..year_2020.filed, loss_deduction: 400, credits_used: 50, tax: 70 }
}

test "a year uses no more than its income or its tax" {
  expect prepared(year_2020, 5_000, 50)
    == Return { ..year_2020.filed, loss_deduction: 1_000, tax: 0 }
  expect prepared(year_2020, 0, 5_000) == Return { ..year_2020.filed, credits_used: 200, tax: 0 }
}

test "a year's limits cap what it uses" {
  expect prepared(TaxYear { ..year_2020, loss_limit: 0.8, credit_limit: 0.75 }, 5_000, 5_000)
    == Return { ..year_2020.filed, loss_deduction: 800, credits_used: 30, tax: 10 }
  expect share_of(0.01, 0.999999) == 0
}

test "a year with a loss of its own uses nothing" {
  filed = Return { income: -100, deductions: 200, tax: 0 }
  expect filed.loss() == 300
  expect prepared(TaxYear { ..year_2020, filed }, 400, 50) == filed
}

fn in_dollars(income: Amount) -> TaxYear {
  TaxYear { ..year_2020, whole_dollars: true, filed: Return { income, tax: 0 } }
}

test "a whole-dollar loss deduction goes to the nearest dollar, even past its limit" {
  (income, deduction): (Amount, Amount) =
    each((50_001, 40_001), (50_003, 40_002), (0.62, 0), (100.62, 80), (100.63, 81))
  expect prepared(TaxYear { ..in_dollars(income), loss_limit: 0.8 }, 90_000, 0).loss_deduction
    == deduction
}

test "whole-dollar credits are worked out from the rounded tax, and then rounded" {
  // The tax is 201.60, and 75% of that would round to 151.
  sheet = prepared(TaxYear { ..in_dollars(1_008), credit_limit: 0.75 }, 0, 5_000)
  expect sheet.credits_used == 152 and sheet.tax == 50
}

test "rounding up never uses more of a loss or a credit than is left" {
  left: Amount = each(100, 100.49, 100.50, 100.99)
  sheet = prepared(in_dollars(1_000), left, left)
  expect sheet.loss_deduction == 100 and sheet.credits_used == 100 and sheet.tax == 80

  // Here the limit of 40,000.80 binds first, and the loss is still too small to round it up.
  limited = TaxYear { ..in_dollars(50_001), loss_limit: 0.8 }
  expect prepared(limited, 40_000.99, 0).loss_deduction == 40_000
  expect prepared(limited, 40_001, 0).loss_deduction == 40_001
}

test "rounding up never deducts more than the net income" {
  filed = Return { income: 1_000, deductions: 899.40, tax: 0 }
  expect prepared(TaxYear { ..in_dollars(0), filed }, 5_000, 0).loss_deduction == 100
}
