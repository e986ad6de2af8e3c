// Draws random histories and amendments for the tests. In some the amounts are a few cents, so that
// ties and rounding come up often, and in others they go up to the largest figure.
import random { Rng }
import ./amendment { Amendment, Correction, MultiYearAmendment }
import ./brackets { Bracket, Brackets }
import ./carry_rules { CarryRules, Rule, Rules }
import ./history { BroughtForward, History }
import ./model
import ./tax_year { Credits, Return, TaxYear }
import ./units { Amount, Money, Rate, Year }

const credit_names: List<Text> = ["wind", "solar"]

// Amounts are drawn in lumps, and none is more than 100 of them. `lump` is its size in cents.
// With `has_whole_dollars`, about half of the years are in whole dollars.
pub data Mix { lump: Int, has_whole_dollars: Bool = false }

pub const mixes: List<Mix> = [
  Mix { lump: 1 },
  Mix { lump: 100_000 },
  Mix { lump: 9_000_000_000_000 },
  Mix { lump: 10, has_whole_dollars: true },
  Mix { lump: 9_000_000_000_000, has_whole_dollars: true },
]

pub type Dice { rng: Rng, mix: Mix }

pub fn Dice.new(seed: u64, mix: Mix) -> Dice { Dice { rng: random.new(seed), mix } }

pub fn Dice.below(edit self, limit: Int) -> Int { @rng.below(limit) }

// Half of the amounts are whole lumps, so that large ones tie too.
pub fn Dice.amount(edit self, low: Int, high: Int) -> Money {
  if @below(2) == 0 {
    return Money.units((low + @below(high - low + 1)) * @mix.lump)
  }

  Money.units(low * @mix.lump + @below((high - low) * @mix.lump + 1))
}

fn random_rate(edit dice: Dice) -> Rate {
  rates: List<Rate> = [0, 0.125, 0.333333, 0.5, 0.8, 1, 1, Rate.units(dice.below(1_000_000))]
  rates[dice.below(rates.size)]
}

fn random_brackets(edit dice: Dice) -> Brackets {
  var brackets: List<Bracket> = [Bracket { over: 0, rate: random_rate(edit dice) }]
  for at in 0..dice.below(3) + 1 {
    brackets.push(Bracket {
      over: brackets[at].over + dice.amount(1, 30),
      rate: random_rate(edit dice),
    })
  }

  brackets
}

fn random_credits(edit dice: Dice) -> Credits {
  var credits: Credits = Map()
  for name in credit_names {
    if dice.below(2) == 0 { credits[name] = dice.amount(0, 20) }
  }

  credits
}

fn random_rule(edit dice: Dice, from: Year) -> Rule {
  life = dice.below(5)
  Rule { from, carry_back: dice.below(4), expires_after: if life == 4 { none } else { life } }
}

fn random_rules(edit dice: Dice) -> Rules {
  [random_rule(edit dice, 1), random_rule(edit dice, 2022)]
}

pub fn random_year(edit dice: Dice, year: Year) -> TaxYear {
  closed_to_refunds = dice.below(3) == 0
  TaxYear {
    year,
    brackets: random_brackets(edit dice),
    loss_limit: random_rate(edit dice),
    credit_limit: random_rate(edit dice),
    whole_dollars: dice.mix.has_whole_dollars and dice.below(2) == 0,
    filed: Return {
      income: dice.amount(-20, 100),
      deductions: dice.amount(0, 40),
      credits_earned: random_credits(edit dice),
      tax: 0,
    },
    closed_to_refunds,
    barred_refund: if closed_to_refunds and dice.below(2) == 0 { dice.amount(0, 20) } else { 0 },
  }
}

// Each figure may be left out, and each credit may be left out, withdrawn or given an amount.
pub fn random_amendment(edit dice: Dice, history: History) -> Amendment {
  var amendment = Amendment { year: 2020 + dice.below(history.years.size) }
  if dice.below(3) > 0 { amendment.income = dice.amount(-100, 100) }
  if dice.below(2) > 0 { amendment.deductions = dice.amount(0, 100) }
  for name in credit_names {
    match dice.below(3) {
      0 => amendment.credits_earned[name] = 0
      1 => amendment.credits_earned[name] = dice.amount(1, 30)
      else => {}
    }
  }

  amendment
}

pub fn filed_in(history: History) -> List<Return> { history.years.map(year => year.filed) }

pub fn refiled(history: History, filed: [Return]) -> History {
  History {
    ..history,
    years: List.filled_by(filed.size, at => TaxYear { ..history.years[at], filed: filed[at] }),
  }
}

pub fn all_open(history: History) -> History {
  History {
    ..history,
    years: history.years.map(year => TaxYear {
      ..year,
      closed_to_refunds: false,
      barred_refund: 0,
    }),
  }
}

// A history that was filed correctly, according to the model, and an amendment to it.
pub fn random_case(edit dice: Dice) -> (History, Amendment) {
  year_count = 1 + dice.below(7)
  unfiled = History {
    rules: CarryRules {
      losses: random_rules(edit dice),
      credits: Map.of(credit_names, name => (name, random_rules(edit dice))),
    },
    brought_forward: List.filled_by(2, at => BroughtForward {
      origin: 2017 + 2 * at,
      loss: dice.amount(0, 30),
      credits: random_credits(edit dice),
    }),
    skip_earlier_years: true,
    years: List.filled_by(year_count, at => random_year(edit dice, 2020 + at)),
  }

  amendment = random_amendment(edit dice, unfiled)
  (refiled(unfiled, model.work_out(unfiled, filed_in(unfiled)).prepared), amendment)
}

// Makes a slip that a user might make. Some turn out to be harmless.
pub fn make_slip(edit dice: Dice, edit history: History, edit amendment: Amendment) {
  var filed = filed_in(history)
  edit sheet = filed[dice.below(filed.size)]
  match dice.below(9) {
    0 => sheet.tax = nearby(edit dice, sheet.tax)
    1 => sheet.credits_used = nearby(edit dice, sheet.credits_used)
    2 => sheet.loss_deduction = nearby(edit dice, sheet.loss_deduction)
    3 => sheet.income = dice.amount(-20, 100)
    4 => history.skip_earlier_years = false
    5 => history.rules.losses = [random_rule(edit dice, 2016 + dice.below(6))]
    6 => _ = history.rules.credits.swap_remove("wind")
    7 => amendment.credits_earned["tidal"] = dice.amount(0, 1)
    else => amendment.year = 2019 + dice.below(9)
  }

  history = refiled(history, filed)
}

fn nearby(edit dice: Dice, figure: Amount) -> Amount {
  Amount.of(figure + if dice.below(2) == 0 { 0.01 } else { -0.01 }) else figure
}

// A history with up to two slips in it, and corrections to some of its years, in any order.
pub fn random_multi_year_case(edit dice: Dice) -> (History, MultiYearAmendment) {
  var (history, first) = random_case(edit dice)
  for _ in 0..dice.below(3) { make_slip(edit dice, edit history, edit first) }

  var corrections: List<Correction> = first.to_multi_year().corrections
  for _ in 0..dice.below(8) {
    more = random_amendment(edit dice, history).to_multi_year().corrections[0]
    if corrections.all(each => each.year != more.year) { corrections.push(more) }
  }

  dice.rng.shuffle(edit corrections)
  (history, MultiYearAmendment { corrections, correct_miscalculations: dice.below(4) > 0 })
}
