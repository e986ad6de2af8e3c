import ./carry_rules { Rule }
import ./carryover { Use }
import ./history { BroughtForward }
import ./samples { history_of, solar }

fn recompute(history: History) -> Ledger { compute(history, history.years.map(year => year.filed)) }

fn Ledger.losses(self) -> List<Carryover> { @carryovers.filter(each => each.kind is :loss) }

fn Ledger.credits(self) -> List<Carryover> { @carryovers.filter(each => each.kind is :credit(_)) }

test "a loss goes to the earliest year that it can reach, and then onward" {
  incomes: List<Int> = [100, 100, 100, -350, 100]
  ledger =
    recompute(history_of(incomes.map(income => Return { income: units.Money(income), tax: 0 })))
  expect ledger.prepared.map(each => each.loss_deduction) == [0, 100, 100, 0, 100]
  expect ledger.prepared.map(each => each.tax) == [10, 0, 0, 0, 0]
  expect ledger.losses()[0].available == 50
}

test "a loss that's carried back frees a credit, which moves on or expires" {
  ledger = recompute(history_of([
    Return { income: 1_000, credits_earned: solar(100), tax: 0 },
    Return { income: 300, tax: 0 },
    Return { income: -800, tax: 0 },
    Return { income: 1_000, tax: 0 },
  ]))
  credit = ledger.credits()[0]
  expect credit.uses == [Use { year: 2020, amount: 20 }, Use { year: 2021, amount: 30 }]
  expect credit.expired == 50
  expect ledger.prepared[3].tax == 100
}

test "amounts that are brought forward keep their age" {
  ledger = recompute(History {
    ..history_of([Return { income: 1_000, credits_earned: solar(50), tax: 0 }]),
    skip_earlier_years: false,
    brought_forward: [
      BroughtForward { origin: 2017, credits: solar(5) },
      BroughtForward { origin: 2018, loss: 400, credits: solar(40) },
    ],
  })

  expect ledger.prepared[0].loss_deduction == 400
  expect ledger.credits().map(each => each.used()) == [0, 40, 20]
  expect ledger.credits().map(each => each.expired) == [5, 0, 0]
}

test "an amount with no rule is refused, unless it's zero" {
  wind = Return { income: 0, credits_earned: Map.of_pairs([("wind", 1)]), tax: 0 }
  expect recompute(history_of([wind])) fails :no_rule(:credit("wind"), 2020)
  calm = Return { ..wind, credits_earned: Map.of_pairs([("wind", 0)]) }
  expect recompute(history_of([calm])).credits().is_empty()
}

test "a carryback to a year that wasn't given is refused" {
  even = Return { income: 0, tax: 0 }
  loss = Return { income: -1, tax: 0 }
  expect recompute(History {
    ..history_of([even, loss]),
    skip_earlier_years: false,
  }) fails :needs_earlier_years(:loss, 2021, 2019)

  _ = recompute(History { ..history_of([even, even, loss]), skip_earlier_years: false })
}

test "a whole-dollar year rounds its total, and the cents left over carry on or expire" {
  var history = history_of([
    Return { income: -10.60, credits_earned: solar(5.70), tax: 0 },
    Return { income: -20.70, tax: 0 },
    Return { income: 1_000, tax: 0 },
    Return { income: 1_000, tax: 0 },
  ])
  history.years[2].whole_dollars = true
  ledger = recompute(history)
  expect ledger.prepared.map(each => each.loss_deduction) == [0, 0, 31, 0.30]
  expect ledger.losses().map(each => each.uses[0].amount) == [10.60, 20.40]
  expect ledger.prepared.map(each => each.credits_used) == [0, 0, 5, 0]
  expect ledger.credits()[0].expired == 0.70
}

fn credits_of(amounts: [(Text, units.Amount)]) -> Credits { Map.of_pairs(amounts) }

// Each credit goes back two years. Wind expires after its own year, so it goes ahead of solar.
fn carrying_back(filed: [Return]) -> History {
  var history = history_of(filed)
  history.rules.credits["solar"] = [Rule { carry_back: 2 }]
  history.rules.credits["wind"] = [Rule { carry_back: 2, expires_after: 0 }]
  history
}

fn Ledger.credit_uses(self) -> List<List<(Int, units.Money)>> {
  @credits().map(credit => credit.uses.map(use => (Int(use.year), use.amount)))
}

test "what a credit's own year uses doesn't hold up another's carryback" {
  ledger = recompute(carrying_back([
    Return { income: 300, tax: 0 },
    Return { income: 1_000, credits_earned: credits_of([("solar", 80), ("wind", 70)]), tax: 0 },
    Return { income: 1_000, tax: 0 },
  ]))
  expect ledger.credit_uses() == [[(2021, 70)], [(2020, 30), (2021, 30), (2022, 20)]]
}

test "a whole-dollar year takes a carryback together with the cents that it left" {
  var history = carrying_back([
    Return { income: 9_000, credits_earned: credits_of([("wind", 100.60)]), tax: 0 },
    Return { income: 0, credits_earned: solar(50.70), tax: 0 },
    Return { income: 0, credits_earned: solar(20.80), tax: 0 },
  ])
  history.years[0].whole_dollars = true
  ledger = recompute(history)
  expect ledger.prepared[0].credits_used == 172
  expect ledger.credit_uses() == [[(2020, 100.60)], [(2020, 50.70)], [(2020, 20.70)]]
  expect ledger.credits().map(credit => credit.expired + credit.available) == [0, 0, 0.10]
}

test "the cents that a whole-dollar year leaves of its own credit go back, or else forward" {
  var history = carrying_back([
    Return { income: 2, tax: 0 },
    Return { income: 9_000, credits_earned: solar(100.60), tax: 0 },
    Return { income: 9_000, tax: 0 },
  ])
  history.years[1].whole_dollars = true
  expect recompute(history).credit_uses() == [[(2020, 0.20), (2021, 100), (2022, 0.40)]]
}
