import ./brackets { Bracket }
import ./carryover { Kind, Window }

const year_2020 = TaxYear {
  year: 2020,
  brackets: [Bracket { over: 0, rate: 0.20 }],
  filed: Return { income: 1_200, deductions: 200, tax: 200 },
}

fn pool_of(kind: Kind, amount: Amount) -> Pool {
  Pool(
    [pool.Entry { kind, origin: 2019, window: Window { first: 2019, last: none }, amount }],
    2020,
  )
}

fn prepared(year: TaxYear, loss: Amount, credit: Amount) -> Return {
  var losses = pool_of(:loss, loss), credits = pool_of(:credit("solar"), credit)
  year.prepare(year.filed, edit losses, edit credits)
}

test "losses come off the income, and then credits come off the tax" {
  expect prepared(year_2020, 400, 50)
    == Return { ..year_2020.filed, loss_deduction: 400, credits_used: 50, tax: 70 }
}

test "a year uses no more than its income or its tax" {
  expect prepared(year_2020, 5_000, 50)
    == Return { ..year_2020.filed, loss_deduction: 1_000, tax: 0 }
  expect prepared(year_2020, 0, 5_000) == Return { ..year_2020.filed, credits_used: 200, tax: 0 }
}

test "a year's limits cap what it uses" {
  expect prepared(TaxYear { ..year_2020, loss_limit: 0.8, credit_limit: 0.75 }, 5_000, 5_000)
    == Return { ..year_2020.filed, loss_deduction: 800, credits_used: 30, tax: 10 }
  expect share_of(0.01, 0.999999) == 0
}

test "a year with a loss of its own uses nothing" {
  filed = Return { income: -100, deductions: 200, tax: 0 }
  expect filed.loss() == 300
  expect prepared(TaxYear { ..year_2020, filed }, 400, 50) == filed
}
