// Tries the library on random histories, against the slow model and against the rules themselves.
import ./amendment { MultiYearAmendment }
import ./carryover { Carryover }
import ./filing { history_after }
import ./history { History }
import ./model
import ./random_cases {
  Dice, all_open, filed_in, make_slip, mixes, random_amendment, random_case, random_multi_year_case,
  random_year, refiled,
}
import ./ripple { Report, amend, amend_years }
import ./samples { after_filing }
import ./units { Money, Year }

fn expect_same(carryovers: [Carryover], lots: [model.Lot], last_year: Int) {
  expect carryovers.size == lots.size
  for at, lot in lots {
    actual = carryovers[at]
    expect actual.kind == lot.kind and actual.origin == lot.origin
    expect actual.original == lot.original and actual.uses == lot.uses
    expect actual.window.first == lot.first
      and (actual.window.last else lot.origin + model.endless) == lot.last
    expect (if lot.last <= last_year { actual.expired } else { actual.available }) == lot.left
  }
}

fn expect_as_modeled(report: Report, history: History, amendment: MultiYearAmendment) {
  before = model.work_out(history, filed_in(history))
  after = model.work_out(history, model.amended_drafts(history, amendment.corrections))
  changes = model.changes(history, after.prepared)
  last_year = 2019 + history.years.size
  expect report.changes == changes
  expect report.balance == changes.sum(change => change.balance)
  expect report.miscalculated_years == model.miscalculated_years(history)
  expect report.by_correction == model.shares(history, amendment.corrections)
  if report.by_correction is some(shares) {
    expect shares.sum(share => share.balance) == report.balance
  }

  for change in report.changes {
    if history.years[change.year - 2020].whole_dollars {
      sheet = change.corrected
      expect [sheet.loss_deduction, sheet.credits_used, sheet.tax].all(
        line => line.units % 100 == 0
      )
    }
  }

  expect_same(report.carryovers_before, before.lots, last_year)
  expect_same(report.carryovers_after, after.lots, last_year)
}

fn used_in(amounts: [Carryover], year: Year) -> Money {
  amounts.sum(each => each.uses.filter(use => use.year == year).sum(use => use.amount))
}

test "the model's tax is what each cent's rate adds up to" (seed: u64) {
  var dice = Dice(seed, each(mixes.filter(mix => mix.lump <= 10)))
  year = random_year(edit dice, 2020)
  taxable = dice.amount(-20, 100)
  expect model.tax_by_steps(year, taxable) == model.tax_by_cents(year, taxable)
}

test "the whole report matches the model's" {
  mix = each(mixes)
  for seed in 0..1_000 {
    var dice = Dice(u64(seed), mix)
    (history, amendment) = random_case(edit dice)
    expect_as_modeled(amend(history, amendment), history, amendment.to_multi_year())
  }
}

test "a history with slips is refused or corrected, as the model says" {
  mix = each(mixes)
  var outcomes = Set<Text>()
  for seed in 0..1_000 {
    var dice = Dice(u64(seed), mix)
    var (history, amendment) = random_case(edit dice)
    amendment.correct_miscalculations = dice.below(2) == 0
    for _ in 0..=dice.below(2) { make_slip(edit dice, edit history, edit amendment) }

    problems = model.problems(history, amendment.to_multi_year())
    report = amend(history, amendment) catch problem {
      expect problems.has(problem)
      outcomes.add(match problem {
        :no_such_year(_) => "no_such_year"
        :miscalculated(_, line, _, _) => line
        :no_rule(_, _) => "no_rule"
        :needs_earlier_years(_, _, _) => "needs_earlier_years"
      })

      continue
    }

    expect problems.is_empty()
    expect_as_modeled(report, history, amendment.to_multi_year())
    was_right = model.work_out(history, filed_in(history)).prepared == filed_in(history)
    outcomes.add(if was_right { "harmless" } else { "corrected" })
  }

  // The slips have to reach every outcome, or the test says little.
  expect outcomes.keys().sorted() == [
    "corrected", "credits_used", "harmless", "loss_deduction", "needs_earlier_years", "no_rule",
    "no_such_year", "tax",
  ]
}

test "several corrections are answered or refused as the model says, in whatever order" {
  mix = each(mixes)
  var answered = Set<Int>(), refused = Set<Int>()
  for seed in 0..500 {
    var dice = Dice(u64(seed), mix)
    (history, amendment) = random_multi_year_case(edit dice)
    reversed = MultiYearAmendment { ..amendment, corrections: amendment.corrections.reversed() }
    problems = model.problems(history, amendment)
    report = amend_years(history, amendment) catch problem {
      expect problems.has(problem)
      expect amend_years(history, reversed) fails same and same == problem
      refused.add(amendment.corrections.size)
      continue
    }

    expect problems.is_empty()
    expect_as_modeled(report, history, amendment)
    expect amend_years(history, reversed) == report
    answered.add(amendment.corrections.size)
  }

  expect answered.has_all(Set.of([1, 2, 3, 4, 5])) and refused.has_all(Set.of([1, 2, 3, 4]))
}

test "corrections end up as they would one at a time, and never cost more" {
  mix = each(mixes)
  var times_cheaper = 0
  for seed in 0..1_000 {
    var dice = Dice(u64(seed), mix)
    (history, amendment) = random_multi_year_case(edit dice)
    together = amend_years(history, amendment) catch _ { continue }

    var stepped = copy history, paid: Money = 0, carryovers = List<Carryover>()
    for correction in amendment.corrections {
      report = amend_years(stepped, MultiYearAmendment { ..amendment, corrections: [correction] })
      stepped = after_filing(stepped, report)
      paid += report.balance
      carryovers = report.carryovers_after
    }

    expect filed_in(after_filing(history, together)) == filed_in(stepped)
    expect together.carryovers_after == carryovers
    expect together.balance <= paid
    if together.balance < paid { times_cheaper += 1 }
  }

  expect times_cheaper > 0
}

test "the next history has no miscalculated year, and the same amendment then lists none" {
  mix = each(mixes)
  for seed in 0..500 {
    var dice = Dice(u64(seed), mix)
    (history, amendment) = random_multi_year_case(edit dice)
    report = amend_years(history, amendment) catch _ { continue }
    next = history_after(history, report)
    expect next == after_filing(history, report)

    again = amend_years(next, MultiYearAmendment { ..amendment, correct_miscalculations: false })
    expect again.changes.is_empty() and again.miscalculated_years.is_empty()
  }
}

test "once the corrected returns are filed, nothing more changes" (seed: u64) {
  var dice = Dice(seed, each(mixes))
  (history, amendment) = random_case(edit dice)
  first = amend(history, amendment)
  second = amend(after_filing(history, first), amendment)
  expect second.changes.is_empty()
  expect second.carryovers_after == first.carryovers_after
}

// This asks nothing of the model. It goes by the report's own tax, and by the year's limit.
test "no credit is carried back while its own year could use more of it" {
  mix = each(mixes)
  var carried_back = 0
  for seed in 0..1_000 {
    var dice = Dice(u64(seed), mix)
    var (history, amendment) = random_case(edit dice)
    amendment.correct_miscalculations = true
    report = amend(history, amendment)
    next = after_filing(history, report)
    credits = report.carryovers_after.filter(each => each.kind is :credit(_))
    for at, credit in credits {
      year = next.years.get(credit.origin - 2020) else continue
      if credit.uses.all(use => use.year >= year.year) { continue }
      carried_back += 1

      // A newer credit that took the room is no excuse.
      limit: Money = year.filed.tax_before_credits().mul(year.credit_limit, :down)
        else panic("it's no more than the tax")
      room = limit - used_in(credits[..at + 1], year.year)
      unused = credit.original - used_in([credit], year.year)
      expect if year.whole_dollars { room < 0.50 or unused < 1 } else { room == 0 }
    }
  }

  expect carried_back > 100
}

// What's paid is added up from the reports' balances alone, and never from their barred refunds.
test "over many amendments, an open year pays its tax, and a closed one its highest since closing" {
  mix = each(mixes)
  for seed in 0..200 {
    var dice = Dice(u64(seed), mix)
    var history = all_open(random_case(edit dice).0)
    var right = filed_in(history)
    var paid: List<Money> = right.map(each => each.tax), highest = copy paid
    for _ in 0..6 {
      history.years[dice.below(right.size)].closed_to_refunds = true
      amendment = random_amendment(edit dice, history)
      drafts = model.amended_drafts(refiled(history, right), amendment.to_multi_year().corrections)
      right = model.work_out(history, drafts).prepared

      report = amend(history, amendment)
      for change in report.changes { paid[change.year - 2020] += change.balance }
      history = after_filing(history, report)

      for at, year in history.years {
        highest[at] = if year.closed_to_refunds {
          max(highest[at], right[at].tax)
        } else {
          right[at].tax
        }
      }

      expect filed_in(history) == right
      expect paid == highest
    }
  }
}

test "closing years changes no figure or carryover" (seed: u64) {
  var dice = Dice(seed, each(mixes))
  (history, amendment) = random_case(edit dice)
  open = amend(all_open(history), amendment)
  closed = amend(history, amendment)
  expect closed.changes.map(change => change.corrected)
    == open.changes.map(change => change.corrected)
  expect closed.carryovers_after == open.carryovers_after
}
