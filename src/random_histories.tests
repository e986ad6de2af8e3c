// Tries the library on random histories. The amounts are a few cents, so that ties and rounding
// come up often.
import random { Rng }
import ./amendment { Amendment }
import ./brackets { Bracket }
import ./carry_rules { CarryRules, Rule, Rules }
import ./carryover { Carryover }
import ./history { BroughtForward, History }
import ./model
import ./ripple { Report, amend }
import ./tax_year { Credits, Return, TaxYear }
import ./units { Money, Rate, Year }

const credit_names: List<Text> = ["wind", "solar"]

fn cents_below(edit rng: Rng, limit: Int) -> Money { Money.units(rng.below(limit)) }

fn random_rate(edit rng: Rng) -> Rate {
  rates: List<Rate> = [0, 0.125, 0.333333, 0.5, 0.8, 1, 1]
  rates[rng.below(rates.size)]
}

fn random_credits(edit rng: Rng) -> Credits {
  var credits: Credits = Map()
  for name in credit_names {
    if rng.below(2) == 0 { credits[name] = cents_below(edit rng, 20) }
  }

  credits
}

fn random_rule(edit rng: Rng, from: Year) -> Rule {
  life = rng.below(5)
  Rule { from, carry_back: rng.below(4), expires_after: if life == 4 { none } else { life } }
}

fn random_rules(edit rng: Rng) -> Rules { [random_rule(edit rng, 1), random_rule(edit rng, 2022)] }

fn random_year(edit rng: Rng, year: Year) -> TaxYear {
  closed_to_refunds = rng.below(3) == 0
  TaxYear {
    year,
    brackets: [
      Bracket { over: 0, rate: random_rate(edit rng) },
      Bracket { over: 0.01 + cents_below(edit rng, 40), rate: random_rate(edit rng) },
    ],
    loss_limit: random_rate(edit rng),
    credit_limit: random_rate(edit rng),
    filed: Return {
      income: cents_below(edit rng, 120) - 0.20,
      deductions: cents_below(edit rng, 40),
      credits_earned: random_credits(edit rng),
      tax: 0,
    },
    closed_to_refunds,
    barred_refund: if closed_to_refunds and rng.below(2) == 0 {
      cents_below(edit rng, 20)
    } else {
      0
    },
  }
}

// Each figure may be left out, and each credit may be left out, withdrawn or given an amount.
fn random_amendment(edit rng: Rng, history: History) -> Amendment {
  var amendment = Amendment { year: 2020 + rng.below(history.years.size) }
  if rng.below(3) > 0 { amendment.income = cents_below(edit rng, 200) - 1 }
  if rng.below(2) > 0 { amendment.deductions = cents_below(edit rng, 100) }
  for name in credit_names {
    match rng.below(3) {
      0 => amendment.credits_earned[name] = 0
      1 => amendment.credits_earned[name] = 0.01 + cents_below(edit rng, 30)
      else => {}
    }
  }

  amendment
}

fn History.filed(self) -> List<Return> { @years.map(year => year.filed) }

fn History.refiled(self, filed: [Return]) -> History {
  History {
    ..self,
    years: List.filled_by(filed.size, at => TaxYear { ..@years[at], filed: filed[at] }),
  }
}

// A history that was filed correctly, according to the model, and an amendment to it.
fn random_case(seed: u64) -> (History, Amendment) {
  var rng = random.new(seed)
  year_count = 1 + rng.below(7)
  unfiled = History {
    rules: CarryRules {
      losses: random_rules(edit rng),
      credits: Map.of(credit_names, name => (name, random_rules(edit rng))),
    },
    brought_forward: List.filled_by(2, at => BroughtForward {
      origin: 2017 + 2 * at,
      loss: cents_below(edit rng, 30),
      credits: random_credits(edit rng),
    }),
    skip_earlier_years: true,
    years: List.filled_by(year_count, at => random_year(edit rng, 2020 + at)),
  }

  amendment = random_amendment(edit rng, unfiled)
  (unfiled.refiled(model.work_out(unfiled, unfiled.filed()).prepared), amendment)
}

fn expect_same(carryovers: [Carryover], lots: [model.Lot], last_year: Int) {
  expect carryovers.size == lots.size
  for at, lot in lots {
    actual = carryovers[at]
    expect actual.kind == lot.kind and actual.origin == lot.origin
    expect actual.original == lot.original and actual.uses == lot.uses
    expect actual.window.first == lot.first
      and (actual.window.last else lot.origin + model.endless) == lot.last
    expect (if lot.last <= last_year { actual.expired } else { actual.available }) == lot.left
  }
}

fn expect_as_modeled(report: Report, history: History, amendment: Amendment) {
  before = model.work_out(history, history.filed())
  after = model.work_out(history, model.amended_drafts(history, amendment))
  changes = model.changes(history, after.prepared)
  last_year = 2019 + history.years.size
  expect report.changes == changes
  expect report.balance == changes.sum(change => change.balance)
  expect_same(report.carryovers_before, before.lots, last_year)
  expect_same(report.carryovers_after, after.lots, last_year)
}

test "the whole report matches the model's" {
  for seed in 0..1_000 {
    (history, amendment) = random_case(u64(seed))
    expect_as_modeled(amend(history, amendment), history, amendment)
  }
}

test "once the corrected returns are filed, nothing more changes" (seed: u64) {
  (history, amendment) = random_case(seed)
  first = amend(history, amendment)
  var filed = history.filed()
  for change in first.changes { filed[change.year - 2020] = change.corrected }

  second = amend(history.refiled(filed), amendment)
  expect second.changes.is_empty()
  expect second.carryovers_after == first.carryovers_after
}

test "closing years changes no figure or carryover" (seed: u64) {
  (history, amendment) = random_case(seed)
  years = history.years.map(year => TaxYear { ..year, closed_to_refunds: false, barred_refund: 0 })
  open = amend(History { ..history, years }, amendment)
  closed = amend(history, amendment)
  expect closed.changes.map(change => change.corrected)
    == open.changes.map(change => change.corrected)
  expect closed.carryovers_after == open.carryovers_after
}
