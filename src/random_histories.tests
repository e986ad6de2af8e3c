// Tries the library on random histories. In some the amounts are a few cents, so that ties and
// rounding come up often, and in others they go up to the largest figure.
import random { Rng }
import ./amendment { Amendment, Correction, MultiYearAmendment }
import ./brackets { Bracket, Brackets }
import ./carry_rules { CarryRules, Rule, Rules }
import ./carryover { Carryover }
import ./filing { history_after }
import ./history { BroughtForward, History }
import ./layout
import ./model
import ./ripple { Report, amend, amend_years }
import ./samples { after_filing }
import ./tax_year { Credits, Return, TaxYear }
import ./units { Amount, Money, Rate, Year }

const credit_names: List<Text> = ["wind", "solar"]

// Amounts are drawn in lumps, and none is more than 100 of them. `lump` is its size in cents.
// With `has_whole_dollars`, about half of the years are in whole dollars.
type Mix { lump: Int, has_whole_dollars: Bool = false }

const mixes: List<Mix> = [
  Mix { lump: 1 },
  Mix { lump: 100_000 },
  Mix { lump: 9_000_000_000_000 },
  Mix { lump: 10, has_whole_dollars: true },
  Mix { lump: 9_000_000_000_000, has_whole_dollars: true },
]

type Dice { rng: Rng, mix: Mix }

fn Dice.new(seed: u64, mix: Mix) -> Dice { Dice { rng: random.new(seed), mix } }

fn Dice.below(edit self, limit: Int) -> Int { @rng.below(limit) }

// Half of the amounts are whole lumps, so that large ones tie too.
fn Dice.amount(edit self, low: Int, high: Int) -> Money {
  if @below(2) == 0 {
    return Money.units((low + @below(high - low + 1)) * @mix.lump)
  }

  Money.units(low * @mix.lump + @below((high - low) * @mix.lump + 1))
}

fn random_rate(edit dice: Dice) -> Rate {
  rates: List<Rate> = [0, 0.125, 0.333333, 0.5, 0.8, 1, 1, Rate.units(dice.below(1_000_000))]
  rates[dice.below(rates.size)]
}

fn random_brackets(edit dice: Dice) -> Brackets {
  var brackets: List<Bracket> = [Bracket { over: 0, rate: random_rate(edit dice) }]
  for at in 0..dice.below(3) + 1 {
    brackets.push(Bracket {
      over: brackets[at].over + dice.amount(1, 30),
      rate: random_rate(edit dice),
    })
  }

  brackets
}

fn random_credits(edit dice: Dice) -> Credits {
  var credits: Credits = Map()
  for name in credit_names {
    if dice.below(2) == 0 { credits[name] = dice.amount(0, 20) }
  }

  credits
}

fn random_rule(edit dice: Dice, from: Year) -> Rule {
  life = dice.below(5)
  Rule { from, carry_back: dice.below(4), expires_after: if life == 4 { none } else { life } }
}

fn random_rules(edit dice: Dice) -> Rules {
  [random_rule(edit dice, 1), random_rule(edit dice, 2022)]
}

fn random_year(edit dice: Dice, year: Year) -> TaxYear {
  closed_to_refunds = dice.below(3) == 0
  TaxYear {
    year,
    brackets: random_brackets(edit dice),
    loss_limit: random_rate(edit dice),
    credit_limit: random_rate(edit dice),
    whole_dollars: dice.mix.has_whole_dollars and dice.below(2) == 0,
    filed: Return {
      income: dice.amount(-20, 100),
      deductions: dice.amount(0, 40),
      credits_earned: random_credits(edit dice),
      tax: 0,
    },
    closed_to_refunds,
    barred_refund: if closed_to_refunds and dice.below(2) == 0 { dice.amount(0, 20) } else { 0 },
  }
}

// Each figure may be left out, and each credit may be left out, withdrawn or given an amount.
fn random_amendment(edit dice: Dice, history: History) -> Amendment {
  var amendment = Amendment { year: 2020 + dice.below(history.years.size) }
  if dice.below(3) > 0 { amendment.income = dice.amount(-100, 100) }
  if dice.below(2) > 0 { amendment.deductions = dice.amount(0, 100) }
  for name in credit_names {
    match dice.below(3) {
      0 => amendment.credits_earned[name] = 0
      1 => amendment.credits_earned[name] = dice.amount(1, 30)
      else => {}
    }
  }

  amendment
}

fn History.filed(self) -> List<Return> { @years.map(year => year.filed) }

fn History.refiled(self, filed: [Return]) -> History {
  History {
    ..self,
    years: List.filled_by(filed.size, at => TaxYear { ..@years[at], filed: filed[at] }),
  }
}

// A history that was filed correctly, according to the model, and an amendment to it.
fn random_case(edit dice: Dice) -> (History, Amendment) {
  year_count = 1 + dice.below(7)
  unfiled = History {
    rules: CarryRules {
      losses: random_rules(edit dice),
      credits: Map.of(credit_names, name => (name, random_rules(edit dice))),
    },
    brought_forward: List.filled_by(2, at => BroughtForward {
      origin: 2017 + 2 * at,
      loss: dice.amount(0, 30),
      credits: random_credits(edit dice),
    }),
    skip_earlier_years: true,
    years: List.filled_by(year_count, at => random_year(edit dice, 2020 + at)),
  }

  amendment = random_amendment(edit dice, unfiled)
  (unfiled.refiled(model.work_out(unfiled, unfiled.filed()).prepared), amendment)
}

// Makes a slip that a user might make. Some turn out to be harmless.
fn make_slip(edit dice: Dice, edit history: History, edit amendment: Amendment) {
  var filed = history.filed()
  edit sheet = filed[dice.below(filed.size)]
  match dice.below(9) {
    0 => sheet.tax = nearby(edit dice, sheet.tax)
    1 => sheet.credits_used = nearby(edit dice, sheet.credits_used)
    2 => sheet.loss_deduction = nearby(edit dice, sheet.loss_deduction)
    3 => sheet.income = dice.amount(-20, 100)
    4 => history.skip_earlier_years = false
    5 => history.rules.losses = [random_rule(edit dice, 2016 + dice.below(6))]
    6 => _ = history.rules.credits.swap_remove("wind")
    7 => amendment.credits_earned["tidal"] = dice.amount(0, 1)
    else => amendment.year = 2019 + dice.below(9)
  }

  history = history.refiled(filed)
}

fn nearby(edit dice: Dice, figure: Amount) -> Amount {
  Amount.of(figure + if dice.below(2) == 0 { 0.01 } else { -0.01 }) else figure
}

fn expect_same(carryovers: [Carryover], lots: [model.Lot], last_year: Int) {
  expect carryovers.size == lots.size
  for at, lot in lots {
    actual = carryovers[at]
    expect actual.kind == lot.kind and actual.origin == lot.origin
    expect actual.original == lot.original and actual.uses == lot.uses
    expect actual.window.first == lot.first
      and (actual.window.last else lot.origin + model.endless) == lot.last
    expect (if lot.last <= last_year { actual.expired } else { actual.available }) == lot.left
  }
}

fn expect_as_modeled(report: Report, history: History, amendment: MultiYearAmendment) {
  before = model.work_out(history, history.filed())
  after = model.work_out(history, model.amended_drafts(history, amendment.corrections))
  changes = model.changes(history, after.prepared)
  last_year = 2019 + history.years.size
  expect report.changes == changes
  expect report.balance == changes.sum(change => change.balance)
  expect report.miscalculated_years == model.miscalculated_years(history)
  expect report.by_correction == model.shares(history, amendment.corrections)
  if report.by_correction is some(shares) {
    expect shares.sum(share => share.balance) == report.balance
  }

  for change in report.changes {
    if history.years[change.year - 2020].whole_dollars {
      sheet = change.corrected
      expect [sheet.loss_deduction, sheet.credits_used, sheet.tax].all(
        line => line.units % 100 == 0
      )
    }
  }

  expect_same(report.carryovers_before, before.lots, last_year)
  expect_same(report.carryovers_after, after.lots, last_year)
}

test "the model's tax is what each cent's rate adds up to" (seed: u64) {
  var dice = Dice(seed, each(mixes.filter(mix => mix.lump <= 10)))
  year = random_year(edit dice, 2020)
  taxable = dice.amount(-20, 100)
  expect model.tax_by_steps(year, taxable) == model.tax_by_cents(year, taxable)
}

test "the whole report matches the model's" {
  mix = each(mixes)
  for seed in 0..1_000 {
    var dice = Dice(u64(seed), mix)
    (history, amendment) = random_case(edit dice)
    expect_as_modeled(amend(history, amendment), history, amendment.to_multi_year())
  }
}

test "a history with slips is refused or corrected, as the model says" {
  mix = each(mixes)
  var outcomes = Set<Text>()
  for seed in 0..1_000 {
    var dice = Dice(u64(seed), mix)
    var (history, amendment) = random_case(edit dice)
    amendment.correct_miscalculations = dice.below(2) == 0
    for _ in 0..=dice.below(2) { make_slip(edit dice, edit history, edit amendment) }

    problems = model.problems(history, amendment.to_multi_year())
    report = amend(history, amendment) catch problem {
      expect problems.has(problem)
      outcomes.add(match problem {
        :no_such_year(_) => "no_such_year"
        :miscalculated(_, line, _, _) => line
        :no_rule(_, _) => "no_rule"
        :needs_earlier_years(_, _, _) => "needs_earlier_years"
      })

      continue
    }

    expect problems.is_empty()
    expect_as_modeled(report, history, amendment.to_multi_year())
    was_right = model.work_out(history, history.filed()).prepared == history.filed()
    outcomes.add(if was_right { "harmless" } else { "corrected" })
  }

  // The slips have to reach every outcome, or the test says little.
  expect outcomes.keys().sorted() == [
    "corrected", "credits_used", "harmless", "loss_deduction", "needs_earlier_years", "no_rule",
    "no_such_year", "tax",
  ]
}

// A history with up to two slips in it, and corrections to some of its years, in any order.
fn random_multi_year_case(edit dice: Dice) -> (History, MultiYearAmendment) {
  var (history, first) = random_case(edit dice)
  for _ in 0..dice.below(3) { make_slip(edit dice, edit history, edit first) }

  var corrections: List<Correction> = first.to_multi_year().corrections
  for _ in 0..dice.below(8) {
    more = random_amendment(edit dice, history).to_multi_year().corrections[0]
    if corrections.all(each => each.year != more.year) { corrections.push(more) }
  }

  dice.rng.shuffle(edit corrections)
  (history, MultiYearAmendment { corrections, correct_miscalculations: dice.below(4) > 0 })
}

test "several corrections are answered or refused as the model says, in whatever order" {
  mix = each(mixes)
  var answered = Set<Int>(), refused = Set<Int>()
  for seed in 0..500 {
    var dice = Dice(u64(seed), mix)
    (history, amendment) = random_multi_year_case(edit dice)
    reversed = MultiYearAmendment { ..amendment, corrections: amendment.corrections.reversed() }
    problems = model.problems(history, amendment)
    report = amend_years(history, amendment) catch problem {
      expect problems.has(problem)
      expect amend_years(history, reversed) fails same and same == problem
      refused.add(amendment.corrections.size)
      continue
    }

    expect problems.is_empty()
    expect_as_modeled(report, history, amendment)
    expect amend_years(history, reversed) == report
    answered.add(amendment.corrections.size)
  }

  expect answered.has_all(Set.of([1, 2, 3, 4, 5])) and refused.has_all(Set.of([1, 2, 3, 4]))
}

test "corrections end up as they would one at a time, and never cost more" {
  mix = each(mixes)
  var times_cheaper = 0
  for seed in 0..1_000 {
    var dice = Dice(u64(seed), mix)
    (history, amendment) = random_multi_year_case(edit dice)
    together = amend_years(history, amendment) catch _ { continue }

    var stepped = copy history, paid: Money = 0, carryovers = List<Carryover>()
    for correction in amendment.corrections {
      report = amend_years(stepped, MultiYearAmendment { ..amendment, corrections: [correction] })
      stepped = after_filing(stepped, report)
      paid += report.balance
      carryovers = report.carryovers_after
    }

    expect after_filing(history, together).filed() == stepped.filed()
    expect together.carryovers_after == carryovers
    expect together.balance <= paid
    if together.balance < paid { times_cheaper += 1 }
  }

  expect times_cheaper > 0
}

test "the next history has no miscalculated year, and the same amendment then lists none" {
  mix = each(mixes)
  for seed in 0..500 {
    var dice = Dice(u64(seed), mix)
    (history, amendment) = random_multi_year_case(edit dice)
    report = amend_years(history, amendment) catch _ { continue }
    next = history_after(history, report)
    expect next == after_filing(history, report)

    again = amend_years(next, MultiYearAmendment { ..amendment, correct_miscalculations: false })
    expect again.changes.is_empty() and again.miscalculated_years.is_empty()
  }
}

test "once the corrected returns are filed, nothing more changes" (seed: u64) {
  var dice = Dice(seed, each(mixes))
  (history, amendment) = random_case(edit dice)
  first = amend(history, amendment)
  var filed = history.filed()
  for change in first.changes { filed[change.year - 2020] = change.corrected }

  second = amend(history.refiled(filed), amendment)
  expect second.changes.is_empty()
  expect second.carryovers_after == first.carryovers_after
}

// This asks nothing of the model. It goes by the report's own tax, and by the year's limit.
test "no credit is carried back while its own year could use more of it" {
  mix = each(mixes)
  var carried_back = 0
  for seed in 0..1_000 {
    var dice = Dice(u64(seed), mix)
    var (history, amendment) = random_case(edit dice)
    amendment.correct_miscalculations = true
    report = amend(history, amendment)
    next = after_filing(history, report)
    credits = report.carryovers_after.filter(each => each.kind is :credit(_))
    for at, credit in credits {
      year = next.years.get(credit.origin - 2020) else continue
      if credit.uses.all(use => use.year >= year.year) { continue }
      carried_back += 1

      // A newer credit that took the room is no excuse.
      limit: Money = year.filed.tax_before_credits().mul(year.credit_limit, :down)
        else panic("it's no more than the tax")
      room = limit - used_in(credits[..at + 1], year.year)
      unused = credit.original - used_in([credit], year.year)
      expect if year.whole_dollars { room < 0.50 or unused < 1 } else { room == 0 }
    }
  }

  expect carried_back > 100
}

fn used_in(amounts: [Carryover], year: Year) -> Money {
  amounts.sum(each => each.uses.filter(use => use.year == year).sum(use => use.amount))
}

fn History.all_open(self) -> History {
  History {
    ..self,
    years: @years.map(year => TaxYear { ..year, closed_to_refunds: false, barred_refund: 0 }),
  }
}

// What's paid is added up from the reports' balances alone, and never from their barred refunds.
test "over many amendments, an open year pays its tax, and a closed one its highest since closing" {
  mix = each(mixes)
  for seed in 0..200 {
    var dice = Dice(u64(seed), mix)
    var history = random_case(edit dice).0.all_open()
    var right = history.filed()
    var paid: List<Money> = right.map(each => each.tax), highest = copy paid
    for _ in 0..6 {
      history.years[dice.below(right.size)].closed_to_refunds = true
      amendment = random_amendment(edit dice, history)
      drafts = model.amended_drafts(history.refiled(right), amendment.to_multi_year().corrections)
      right = model.work_out(history, drafts).prepared

      report = amend(history, amendment)
      for change in report.changes { paid[change.year - 2020] += change.balance }
      history = after_filing(history, report)

      for at, year in history.years {
        highest[at] = if year.closed_to_refunds {
          max(highest[at], right[at].tax)
        } else {
          right[at].tax
        }
      }

      expect history.filed() == right
      expect paid == highest
    }
  }
}

test "closing years changes no figure or carryover" (seed: u64) {
  var dice = Dice(seed, each(mixes))
  (history, amendment) = random_case(edit dice)
  open = amend(history.all_open(), amendment)
  closed = amend(history, amendment)
  expect closed.changes.map(change => change.corrected)
    == open.changes.map(change => change.corrected)
  expect closed.carryovers_after == open.carryovers_after
}

fn read_figure(printed: Str) -> Money {
  Money.read(printed.replace(",", "")) else panic("only figures are read")
}

// The figure just before `words`, if the line has them.
fn figure_before(line: Str, words: Str) -> Money? {
  (before, after) = line.cut_text(words)
  if after is none { return none }
  Money.read((try before.words().last()).replace(",", ""))
}

// Copies a year's printed table into its record, as an accountant would. What the table doesn't
// mention stays as it was. Returns the printed balance.
fn TaxYear.copy_from(edit self, table: Str) -> Money {
  for line in table.lines() {
    cells = line.split_text("  ").map(cell => cell.trim()).filter(cell => not cell.is_empty())
    [label, _, corrected, ..] = cells else continue
    match label {
      "Income" => @filed.income = read_figure(corrected)
      "Deductions" => @filed.deductions = read_figure(corrected)
      "Loss deduction" => @filed.loss_deduction = read_figure(corrected)
      "Credits used" => @filed.credits_used = read_figure(corrected)
      "Tax" => @filed.tax = read_figure(corrected)
      else => if label.strip_prefix("Credit earned: ") is some(name) {
        @filed.credits_earned[name] = read_figure(corrected)
      }
    }
  }

  if table.contains("nothing stays overpaid") { @barred_refund = 0 }
  if figure_before(table, " overpaid isn't refunded") is some(left) { @barred_refund = left }
  figure_before(table, " due") else -(figure_before(table, " refund\n") else 0)
}

test "the printed report gives each balance, and all that the next history needs" {
  mix = each(mixes)
  for seed in 0..300 {
    var dice = Dice(u64(seed), mix)
    (history, amendment) = random_case(edit dice)
    report = amend(history, amendment)
    text = layout.report_text(report)

    var copied = copy history
    for at, change in report.changes {
      table = text.split_text("\n\n").list()[1 + at] + "\n"
      expect table.starts_with("{change.year} ")

      was_overpaid = history.years[change.year - 2020].barred_refund
      expect copied.years[change.year - 2020].copy_from(table) == change.balance
      expect copied.years[change.year - 2020].barred_refund == change.barred_refund
      expect (figure_before(table, " overpaid earlier") else 0)
        == max(was_overpaid - change.barred_refund, 0)
    }

    expect copied == after_filing(history, report)
  }
}

test "the printed report names the miscalculated years, and otherwise says nothing of them" {
  mix = each(mixes)
  var counts = Set<Int>()
  for seed in 0..300 {
    var dice = Dice(u64(seed), mix)
    var (history, amendment) = random_case(edit dice)
    amendment.correct_miscalculations = true
    for _ in 0..dice.below(4) { make_slip(edit dice, edit history, edit amendment) }
    if not model.problems(history, amendment.to_multi_year()).is_empty() { continue }

    text = layout.report_text(amend(history, amendment))
    wrong = model.miscalculated_years(history).map(year => "{year}")
    lines = text.lines().map(line => line.trim_suffix(": none"))
    counts.add(wrong.size)
    if wrong.is_empty() {
      expect lines.has("Losses and credits before the amendment")
      expect not text.contains("Miscalculated")
    } else {
      expect lines[1].starts_with("Net balance: ")
      expect lines[2] == "Miscalculated as filed: " + wrong.join(", ")
      expect lines.has("Losses and credits before the amendment, as they should have been filed")
    }
  }

  expect counts.has(0) and counts.has(1) and counts.has(2)
}
