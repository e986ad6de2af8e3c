import ./carryover { Use }
import ./history { BroughtForward }
import ./samples { history_of, solar }

fn recompute(history: History) -> Ledger { compute(history, history.years.map(year => year.filed)) }

test "a loss goes to the earliest year that it can reach, and then onward" {
  incomes: List<Int> = [100, 100, 100, -350, 100]
  ledger =
    recompute(history_of(incomes.map(income => Return { income: units.Money(income), tax: 0 })))
  expect ledger.prepared.map(each => each.loss_deduction) == [0, 100, 100, 0, 100]
  expect ledger.prepared.map(each => each.tax) == [10, 0, 0, 0, 0]
  expect ledger.losses.carryovers[0].available == 50
}

test "a loss that's carried back frees a credit, which moves on or expires" {
  ledger = recompute(history_of([
    Return { income: 1_000, credits_earned: solar(100), tax: 0 },
    Return { income: 300, tax: 0 },
    Return { income: -800, tax: 0 },
    Return { income: 1_000, tax: 0 },
  ]))
  credit = ledger.credits.carryovers[0]
  expect credit.uses == [Use { year: 2020, amount: 20 }, Use { year: 2021, amount: 30 }]
  expect credit.expired == 50
  expect ledger.prepared[3].tax == 100
}

test "amounts that are brought forward keep their age" {
  ledger = recompute(History {
    ..history_of([Return { income: 1_000, credits_earned: solar(50), tax: 0 }]),
    skip_earlier_years: false,
    brought_forward: [
      BroughtForward { origin: 2017, credits: solar(5) },
      BroughtForward { origin: 2018, loss: 400, credits: solar(40) },
    ],
  })

  expect ledger.prepared[0].loss_deduction == 400
  expect ledger.credits.carryovers.map(each => each.used()) == [0, 40, 20]
  expect ledger.credits.carryovers.map(each => each.expired) == [5, 0, 0]
}

test "an amount with no rule is refused, unless it's zero" {
  wind = Return { income: 0, credits_earned: Map.of_pairs([("wind", 1)]), tax: 0 }
  expect recompute(history_of([wind])) fails :no_rule(:credit("wind"), 2020)
  calm = Return { ..wind, credits_earned: Map.of_pairs([("wind", 0)]) }
  expect recompute(history_of([calm])).credits.carryovers.is_empty()
}

test "a carryback to a year that wasn't given is refused" {
  even = Return { income: 0, tax: 0 }
  loss = Return { income: -1, tax: 0 }
  expect recompute(History {
    ..history_of([even, loss]),
    skip_earlier_years: false,
  }) fails :needs_earlier_years(:loss, 2021, 2019)

  _ = recompute(History { ..history_of([even, even, loss]), skip_earlier_years: false })
}

test "a whole-dollar year rounds its total, and the cents left over carry on or expire" {
  var history = history_of([
    Return { income: -10.60, credits_earned: solar(5.70), tax: 0 },
    Return { income: -20.70, tax: 0 },
    Return { income: 1_000, tax: 0 },
    Return { income: 1_000, tax: 0 },
  ])
  history.years[2].whole_dollars = true
  ledger = recompute(history)
  expect ledger.prepared.map(each => each.loss_deduction) == [0, 0, 31, 0.30]
  expect ledger.losses.carryovers.map(each => each.uses[0].amount) == [10.60, 20.40]
  expect ledger.prepared.map(each => each.credits_used) == [0, 0, 5, 0]
  expect ledger.credits.carryovers[0].expired == 0.70
}
