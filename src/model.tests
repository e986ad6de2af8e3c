// A slow model that works as an accountant would on paper, and calls none of the library's
// functions. It places one amount at a time, in ever smaller steps down to a cent, and starts over
// until nothing changes.
import ./amendment { Correction, MultiYearAmendment }
import ./carry_rules { Rule }
import ./carryover { Kind, Use }
import ./history { History }
import ./problem { Problem }
import ./ripple { Change, Share }
import ./tax_year { Return, TaxYear }
import ./units { Money, Rate, Year }

// The life, in years, of an amount that never expires.
pub const endless = 1_000_000

pub data Lot {
  kind: Kind,
  origin: Int,
  first: Int,
  last: Int,
  original: Money,
  uses: List<Use> = [],
  left: Money,
}

// `offers` has all the losses that each year could have used, had it the room.
pub data Outcome { prepared: List<Return>, lots: List<Lot>, offers: List<Money> }

// The filed returns, with each correction written over its year's facts.
pub fn amended_drafts(history: History, corrections: [Correction]) -> List<Return> {
  history.years.map(year => {
    var draft = year.filed
    for correction in corrections {
      if correction.year != year.year { continue }
      if correction.income is some(income) { draft.income = income }
      if correction.deductions is some(deductions) { draft.deductions = deductions }
      for name, amount in correction.credits_earned {
        if amount != (draft.credits_earned.get(name) else 0) { draft.credits_earned[name] = amount }
      }
    }

    draft
  })
}

// Every reason to refuse the amendment. The library may give any one of them.
pub fn problems(history: History, amendment: MultiYearAmendment) -> List<Problem> {
  filed = history.years.map(year => year.filed)
  var found = carry_problems(history, filed)
  if found.is_empty() and not amendment.correct_miscalculations {
    for at, right in work_out(history, filed).prepared {
      found += miscalculations(history.years[at].year, filed[at], right)
    }
  }

  for correction in amendment.corrections {
    if history.years.all(year => year.year != correction.year) {
      found.push(:no_such_year(correction.year))
    }

    var known = history.rules.credits.keys()
    for year in history.years {
      if year.year == correction.year { known += year.filed.credits_earned.keys() }
    }

    for name, _ in correction.credits_earned {
      if not known.has(name) { found.push(:no_rule(:credit(name), correction.year)) }
    }
  }

  found + carry_problems(history, amended_drafts(history, amendment.corrections))
}

pub fn miscalculated_years(history: History) -> List<Year> {
  var found = List<Year>()
  for at, right in work_out(history, history.years.map(year => year.filed)).prepared {
    year = history.years[at]
    if not miscalculations(year.year, year.filed, right).is_empty() { found.push(year.year) }
  }

  found
}

fn miscalculations(year: Year, filed: Return, right: Return) -> List<Problem> {
  [
    Problem.miscalculated(year, "loss_deduction", filed.loss_deduction, right.loss_deduction),
    Problem.miscalculated(year, "credits_used", filed.credits_used, right.credits_used),
    Problem.miscalculated(year, "tax", filed.tax, right.tax),
  ].filter(problem => problem is :miscalculated(_, _, was, should_be) and was != should_be)
}

fn carry_problems(history: History, drafts: [Return]) -> List<Problem> {
  var found = List<Problem>()
  for (kind, origin, _) in amounts(history, drafts) {
    rule = rule_in_force(history, kind, origin) else {
      found.push(:no_rule(kind, origin))
      continue
    }

    if kind is :loss and goes_back_past_first_year(history, origin, origin - rule.carry_back) {
      found.push(:needs_earlier_years(kind, origin, origin - rule.carry_back))
    }
  }

  // What a credit's own year leaves unused is only known once everything has a rule.
  if found.any(problem => problem is :no_rule(_, _)) { return found }
  for lot in work_out(history, drafts).lots {
    in_own_year = lot.uses.filter(use => use.year == lot.origin).sum(use => use.amount)
    if lot.kind is :credit(_)
        and in_own_year < lot.original
        and goes_back_past_first_year(history, lot.origin, lot.first) {
      found.push(:needs_earlier_years(lot.kind, lot.origin, lot.first))
    }
  }

  found
}

// What's brought forward has already been through the years before the first.
fn goes_back_past_first_year(history: History, origin: Int, reaches: Int) -> Bool {
  history.years.any(year => year.year == origin)
    and not history.skip_earlier_years
    and history.years.all(year => year.year != reaches)
}

// Goes by what has been paid for each year. In a closed year, that can only go up.
pub fn changes(history: History, prepared: [Return]) -> List<Change> {
  var listed = List<Change>()
  for at, year in history.years {
    corrected = prepared[at]
    if corrected == year.filed { continue }
    paid: Money = year.filed.tax + year.barred_refund
    paid_after: Money = if year.closed_to_refunds and paid > corrected.tax {
      paid
    } else {
      corrected.tax
    }

    listed.push(Change {
      year: year.year,
      filed: year.filed,
      corrected,
      balance: paid_after - paid,
      barred_refund: paid_after - corrected.tax,
    })
  }

  listed
}

// Goes through the years in order, and compares the balance with and without each one's correction.
pub fn shares(history: History, corrections: [Correction]) -> List<Share>? {
  if corrections.size < 2 { return none }

  var listed = List<Share>()
  if not miscalculated_years(history).is_empty() {
    listed.push(Share { year: none, balance: net_balance(history, []) })
  }

  for year in history.years {
    earlier = corrections.filter(each => each.year < year.year)
    own = corrections.first_where(each => each.year == year.year) else continue
    balance = net_balance(history, earlier + [own]) - net_balance(history, earlier)
    listed.push(Share { year: year.year, balance })
  }

  listed
}

fn net_balance(history: History, corrections: [Correction]) -> Money {
  prepared = work_out(history, amended_drafts(history, corrections)).prepared
  changes(history, prepared).sum(change => change.balance)
}

pub fn work_out(history: History, drafts: [Return]) -> Outcome {
  var outcome = Outcome { prepared: copy drafts, lots: [], offers: List.filled(drafts.size, 0) }
  loop {
    next = one_round(history, outcome)
    if next == outcome { return outcome }
    outcome = next
  }
}

// Credits are placed against the tax that the previous round found, and a whole-dollar year's loss
// deduction is rounded from what that round offered it.
fn one_round(history: History, previous: Outcome) -> Outcome {
  var prepared =
    previous.prepared.map(draft => Return { ..draft, loss_deduction: 0, credits_used: 0 })
  var lots = list_lots(history, previous.prepared)
  var offers: List<Money> = List.filled(prepared.size, 0)
  for edit lot in lots {
    for at, year in history.years {
      if lot.kind is not :loss or not lot.reaches(year.year) { continue }
      offers[at] += lot.left
      lot.place(year, edit prepared[at], previous.prepared[at], previous.offers[at])
    }
  }

  // Each year uses the credits so far, and what's left then goes back, earliest year first.
  for own, latest in history.years {
    for at in [own] + List.filled_by(own, earlier => earlier) {
      year = history.years[at]
      offer = prepared[at].credits_used
        + lots.filter(lot => lot.is_credit_for(year.year, latest.year)).sum(lot => lot.left)
      for edit lot in lots {
        if lot.is_credit_for(year.year, latest.year) {
          lot.place(year, edit prepared[at], previous.prepared[at], offer)
        }
      }
    }
  }

  for at, year in history.years {
    edit sheet = prepared[at]
    tax = tax_by_steps(year, sheet.income - sheet.deductions - sheet.loss_deduction)
    sheet.credits_used = min(sheet.credits_used, tax)  // The next round places what this frees.
    sheet.tax = tax - sheet.credits_used
  }

  Outcome { prepared, lots, offers }
}

fn Lot.reaches(self, year: Int) -> Bool { @first <= year <= @last }

fn Lot.is_credit_for(self, year: Int, latest: Int) -> Bool {
  @kind is :credit(_) and @origin <= latest and @reaches(year)
}

// `offer` is all of the losses, or all of the credits, that the year's line is rounded from.
fn Lot.place(edit self, year: TaxYear, edit sheet: Return, previous: Return, offer: Money) {
  var placed = @uses.filter(use => use.year == year.year).sum(use => use.amount)
  var step = @left
  while step > 0 {
    if step <= @left and has_room(step, @kind, year, sheet, previous, offer) {
      if @kind is :loss { sheet.loss_deduction += step } else { sheet.credits_used += step }
      placed += step
      @left -= step
    } else {
      step = Money.units(step.units / 2)
    }
  }

  @uses.retain(use => use.year != year.year)
  if placed > 0 { @uses.push(Use { year: year.year, amount: placed }) }
  @uses.sort_by(use => use.year)
}

fn has_room(
  more: Money,
  kind: Kind,
  year: TaxYear,
  sheet: Return,
  previous: Return,
  offer: Money,
) -> Bool {
  match kind {
    :loss if year.whole_dollars => sheet.loss_deduction + more
      <= rounded_line(offer, max(sheet.income - sheet.deductions, 0), year.loss_limit)
    :credit(_) if year.whole_dollars => sheet.credits_used + more
      <= rounded_line(offer, previous.tax + previous.credits_used, year.credit_limit)
    :loss => i128((sheet.loss_deduction + more).units) * 1_000_000
      <= i128((sheet.income - sheet.deductions).units) * year.loss_limit.units
    :credit(_) => i128((sheet.credits_used + more).units) * 1_000_000
      <= i128((previous.tax + previous.credits_used).units) * year.credit_limit.units
  }
}

// Works out the line in cents, and then goes up from 50 cents, if there's that much to use and to
// set it against.
fn rounded_line(offered: Money, against: Money, limit: Rate) -> Money {
  in_cents = min(offered.units, Int(i128(against.units) * limit.units / 1_000_000))
  down = Money(in_cents / 100)
  if in_cents % 100 >= 50 and down + 1 <= offered and down + 1 <= against { down + 1 } else { down }
}

fn rounded_tax(year: TaxYear, millionths: i128) -> Money {
  if year.whole_dollars { return Money(Int((millionths + 50_000_000) / 100_000_000)) }
  Money.units(Int((millionths + 500_000) / 1_000_000))
}

// Each bracket's step up or down in the rate applies to all of the income above it.
pub fn tax_by_steps(year: TaxYear, taxable: Money) -> Money {
  var millionths: i128 = 0, rate = 0
  for bracket in year.brackets {
    millionths += i128(max(taxable - bracket.over, 0).units) * (bracket.rate.units - rate)
    rate = bracket.rate.units
  }

  rounded_tax(year, millionths)
}

// This is plainer still, but too slow for a large income.
pub fn tax_by_cents(year: TaxYear, taxable: Money) -> Money {
  var millionths = 0
  for cent in 0..taxable.units {
    reached = year.brackets.filter(bracket => bracket.over.units <= cent)
    millionths += reached[reached.size - 1].rate.units
  }

  rounded_tax(year, millionths)
}

fn amounts(history: History, drafts: [Return]) -> List<(Kind, Year, Money)> {
  var arisen = List<(Kind, Year, Money)>()
  for earlier in history.brought_forward {
    arisen.push((:loss, earlier.origin, earlier.loss))
    for name, amount in earlier.credits { arisen.push((:credit(name), earlier.origin, amount)) }
  }

  for at, draft in drafts {
    origin = history.years[at].year
    arisen.push((:loss, origin, draft.deductions - draft.income))
    for name, amount in draft.credits_earned { arisen.push((:credit(name), origin, amount)) }
  }

  arisen.filter(((_, _, amount)) => amount > 0)
}

fn list_lots(history: History, drafts: [Return]) -> List<Lot> {
  amounts(history, drafts)
    .map(((kind, origin, amount)) => new_lot(history, kind, origin, amount))
    .sorted_by(lot => (lot.kind is not :loss, lot.origin, lot.last, name_of(lot.kind)))
}

fn name_of(kind: Kind) -> Text {
  if kind is :credit(name) { name } else { "" }
}

fn rule_in_force(history: History, kind: Kind, origin: Int) -> Rule? {
  rules = if kind is :credit(name) {
    try history.rules.credits.get(name)
  } else {
    history.rules.losses
  }

  rules.filter(rule => rule.from <= origin).max_by(rule => rule.from)
}

fn new_lot(history: History, kind: Kind, origin: Int, amount: Money) -> Lot {
  latest = rule_in_force(history, kind, origin) else panic("every kind has a rule")
  last = origin + (latest.expires_after else endless)
  Lot { kind, origin, first: origin - latest.carry_back, last, original: amount, left: amount }
}
