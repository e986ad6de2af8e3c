// Tries the library on random histories. The amounts are a few cents, so that ties and rounding
// come up often.
import random { Rng }
import ./amendment { Amendment }
import ./brackets { Bracket }
import ./carry_rules { CarryRules, Rule, Rules }
import ./carryover { Carryover }
import ./history { BroughtForward, History }
import ./model
import ./ripple { amend }
import ./tax_year { Credits, Return, TaxYear }
import ./units { Money, Rate, Year }

const credit_names: List<Text> = ["wind", "solar"]

fn cents_below(edit rng: Rng, limit: Int) -> Money { Money.units(rng.below(limit)) }

fn random_rate(edit rng: Rng) -> Rate {
  rates: List<Rate> = [0, 0.125, 0.333333, 0.5, 0.8, 1, 1]
  rates[rng.below(rates.size)]
}

fn random_credits(edit rng: Rng) -> Credits {
  var credits: Credits = Map()
  for name in credit_names {
    if rng.below(2) == 0 { credits[name] = cents_below(edit rng, 20) }
  }

  credits
}

fn random_rule(edit rng: Rng, from: Year) -> Rule {
  life = rng.below(5)
  Rule { from, carry_back: rng.below(4), expires_after: if life == 4 { none } else { life } }
}

fn random_rules(edit rng: Rng) -> Rules { [random_rule(edit rng, 1), random_rule(edit rng, 2022)] }

fn random_year(edit rng: Rng, year: Year) -> TaxYear {
  TaxYear {
    year,
    brackets: [
      Bracket { over: 0, rate: random_rate(edit rng) },
      Bracket { over: 0.01 + cents_below(edit rng, 40), rate: random_rate(edit rng) },
    ],
    loss_limit: random_rate(edit rng),
    credit_limit: random_rate(edit rng),
    filed: Return {
      income: cents_below(edit rng, 120) - 0.20,
      deductions: cents_below(edit rng, 40),
      credits_earned: random_credits(edit rng),
      tax: 0,
    },
    closed_to_refunds: rng.below(3) == 0,
  }
}

fn History.filed(self) -> List<Return> { @years.map(year => year.filed) }

fn History.refiled(self, filed: [Return]) -> History {
  History {
    ..self,
    years: List.filled_by(filed.size, at => TaxYear { ..@years[at], filed: filed[at] }),
  }
}

// A history that was filed correctly, according to the model, and an amendment to it.
fn random_case(seed: u64) -> (History, Amendment) {
  var rng = random.new(seed)
  year_count = 1 + rng.below(7)
  unfiled = History {
    rules: CarryRules {
      losses: random_rules(edit rng),
      credits: Map.of(credit_names, name => (name, random_rules(edit rng))),
    },
    brought_forward: List.filled_by(2, at => BroughtForward {
      origin: 2017 + 2 * at,
      loss: cents_below(edit rng, 30),
      credits: random_credits(edit rng),
    }),
    skip_earlier_years: true,
    years: List.filled_by(year_count, at => random_year(edit rng, 2020 + at)),
  }

  amendment = Amendment {
    year: 2020 + rng.below(year_count),
    income: cents_below(edit rng, 200) - 1,
    credits_earned: Map.of_pairs([("solar", 0.01 + cents_below(edit rng, 30))]),
  }

  (unfiled.refiled(model.work_out(unfiled, unfiled.filed()).prepared), amendment)
}

fn expect_same(carryovers: [Carryover], lots: [model.Lot], last_year: Int) {
  expect carryovers.size == lots.size
  for at, lot in lots {
    actual = carryovers[at]
    expect actual.kind == lot.kind and actual.origin == lot.origin
    expect actual.original == lot.original and actual.uses == lot.uses
    expect (if lot.last <= last_year { actual.expired } else { actual.available }) == lot.left
  }
}

test "the whole report matches the model's" {
  for seed in 0..1_000 {
    (history, amendment) = random_case(u64(seed))
    var drafts = history.filed()
    edit amended = drafts[amendment.year - 2020]
    amended.income = amendment.income else panic("each case amends the income")
    amended.credits_earned["solar"] = amendment.credits_earned["solar"]
    outcome = model.work_out(history, drafts)

    var changes = List<ripple.Change>()
    for at, year in history.years {
      corrected = outcome.prepared[at]
      if corrected == year.filed { continue }
      owed = corrected.tax - year.filed.tax
      is_barred = year.closed_to_refunds and owed < 0
      changes.push(ripple.Change {
        year: year.year,
        filed: year.filed,
        corrected,
        balance: if is_barred { 0 } else { owed },
        barred_refund: if is_barred { -owed } else { 0 },
      })
    }

    report = amend(history, amendment)
    last_year = 2019 + history.years.size
    expect report.changes == changes
    expect_same(report.carryovers_before, model.work_out(history, history.filed()).lots, last_year)
    expect_same(report.carryovers_after, outcome.lots, last_year)
  }
}

test "once the corrected returns are filed, nothing more changes" (seed: u64) {
  (history, amendment) = random_case(seed)
  first = amend(history, amendment)
  var filed = history.filed()
  for change in first.changes { filed[change.year - 2020] = change.corrected }

  second = amend(history.refiled(filed), amendment)
  expect second.changes.is_empty()
  expect second.carryovers_after == first.carryovers_after
}

test "closing years changes no figure or carryover" (seed: u64) {
  (history, amendment) = random_case(seed)
  years = history.years.map(year => TaxYear { ..year, closed_to_refunds: false })
  open = amend(History { ..history, years }, amendment)
  closed = amend(history, amendment)
  expect closed.changes.map(change => change.corrected)
    == open.changes.map(change => change.corrected)
  expect closed.carryovers_after == open.carryovers_after
}
