// What a right answer is, in terms of the input. Only claims use these, and none of them is run.
// The first four are about a whole report, and `is_worked_out` is the heart of the rest. A `sheet`
// is one year's Return, since `return` and `returns` are taken.
import ./amendment { Correction, MultiYearAmendment }
import ./carryover { Carryover, Kind, Window }
import ./history { History }
import ./loss_pool { is_used_in_order }
import ./problem { Problem }
import ./queue { Entry, cents_used, entries_of, is_by_priority, is_oldest_first, is_up_to_date }
import ./ripple { Change, Report, Share }
import ./tax_year { Credits, Return, Room, TaxYear, cents_of_credit, has_same_facts }
import ./turns { Cap, carries_only_unused, fills_years, is_placed, spares_none_ahead }
import ./units { Money, Year, max_year }

pub spec fn shows_filed_history(report: Report, history: History) -> Bool {
  filed = filed_returns(history)
  before = report.carryovers_before

  // The carryovers follow from the filed facts. Every year whose other filed lines don't is named,
  // and no other is.
  (any right: List<Return> {
    have_same_facts(right, filed)
      and is_worked_out(history, right, before)
      and names_miscalculated(history.years, right, report.miscalculated_years)
  })
    and lists_each_once(history, filed, entries_of(before))
    and none_is_cut_off(history, credits_in(before))
    // A report never passes off as filed what wasn't.
    and (not report.miscalculated_years.is_empty() or is_worked_out(history, filed, before))
}

// With the listed returns in place of the filed ones, every year is right for the amended facts,
// and agrees with `carryovers_after`. So no year that needs amendment is left out.
pub spec fn shows_amended_history(
  report: Report,
  history: History,
  corrections: [Correction],
) -> Bool {
  corrected = corrected_returns(history.years, report.changes)
  after = report.carryovers_after
  is_amended(history, corrections, corrected)
    and is_worked_out(history, corrected, after)
    and no_credit_skips_its_year(history, corrected, credits_in(after))
    and none_is_cut_off(history, credits_in(after))
    and are_rounded(history.years, corrected)
}

// No year is listed twice or for nothing, and each has the right balance. The net balance depends
// only on the returns that result, and not on the way to them.
pub spec fn settles_each_year(report: Report, history: History) -> Bool {
  corrected = corrected_returns(history.years, report.changes)
  is_earliest_first(report.changes)
    and (every change in report.changes {
      any year in history.years { settles(change, year) }
    })
    and report.balance.units == report.changes.sum(change => change.balance.units)
    and report.balance.units == cents_due(history.years, corrected, history.years.size)
}

// Two or more corrections each have their share, after one for any miscalculations.
pub spec fn explains_balance(report: Report, history: History, corrections: [Correction]) -> Bool {
  shares = report.by_correction else return corrections.size == 1
  is_miscalculated = not report.miscalculated_years.is_empty()
  corrections.size != 1
    and are_share_years(corrections, is_miscalculated, shares.map(share => share.year))
    and any amended: List<Return> {
      is_amended(history, corrections, amended) and are_right_shares(history, amended, shares)
    }
}

// Picks one kind's amount from a year's loss and credits.
pub spec fn cents_of_kind(kind: Kind, cents_lost: Int, credits: Credits) -> Int {
  match kind {
    :loss => max(cents_lost, 0)
    :credit(name) => cents_of_credit(credits, name)
  }
}

// How much of a kind arose in the year `origin`. `sheets` has one for each year of `history`.
pub spec fn cents_arisen(history: History, sheets: [Return], kind: Kind, origin: Int) -> Int {
  if sheets.get(origin - history.years[0].year) is some(sheet) {
    return cents_of_kind(kind, sheet.deductions.units - sheet.income.units, sheet.credits_earned)
  }

  earlier = history.brought_forward.first_where(each => each.origin == origin) else return 0
  cents_of_kind(kind, earlier.loss.units, earlier.credits)
}

pub spec fn times_listed(entries: [Entry], kind: Kind, origin: Int) -> Int {
  entries.count(entry => entry.kind == kind and entry.origin == origin)
}

// An amount from one of the given years is carried back to one that wasn't given and might use it.
pub spec fn reaches_unknown_year(history: History, origin: Int, back_to: Int) -> Bool {
  back_to < history.years[0].year
    and origin >= history.years[0].year
    and not history.skip_earlier_years
}

pub spec fn is_right_entry(history: History, sheets: [Return], entry: Entry) -> Bool {
  entry.amount.units == cents_arisen(history, sheets, entry.kind, entry.origin)
    and history.rules.gives(entry.kind, entry.origin, entry.window)
    and not (entry.kind is :loss
      and reaches_unknown_year(history, entry.origin, entry.window.first))
}

// What the credit's own year leaves would go back to a year that wasn't given.
pub spec fn is_cut_off(history: History, credit: Carryover) -> Bool {
  reaches_unknown_year(history, credit.origin, credit.window.first)
    and credit.cents_used_in(credit.origin) != credit.original.units
}

pub spec fn none_is_cut_off(history: History, credits: [Carryover]) -> Bool {
  every credit in credits { not is_cut_off(history, credit) }
}

pub spec fn names_cut_off(history: History, credits: [Carryover], problem: Problem) -> Bool {
  problem is :needs_earlier_years(kind, origin, back_to) and any credit in credits {
    is_cut_off(history, credit)
      and credit.kind == kind
      and credit.origin == origin
      and credit.window.first == back_to
  }
}

// Each loss and credit is listed once, at its full amount and with its rule's window. Nothing else
// is.
pub spec fn lists_each_once(history: History, sheets: [Return], entries: [Entry]) -> Bool {
  (every kind: Kind, origin: Int {
    times_listed(entries, kind, origin) == Int(cents_arisen(history, sheets, kind, origin) > 0)
  }) and every entry in entries { is_right_entry(history, sheets, entry) }
}

// A return claims what the amounts record as used in its year. That's all that its room allows.
spec fn claims_all_it_can(queue: [Carryover], year: Int, claimed: Int, room: Room) -> Bool {
  claimed == cents_used(queue, year) and room.is_filled(queue, year)
}

pub spec fn is_right_before_credits(year: TaxYear, sheet: Return, losses: [Carryover]) -> Bool {
  year.adds_up(sheet)
    and claims_all_it_can(
      losses,
      year.year,
      sheet.loss_deduction.units,
      year.room_for_losses(sheet),
    )
}

pub spec fn caps_on_credits(history: History, sheets: [Return]) -> [Cap] {
  range_list(0, min(history.years.size, sheets.size))
    .map(at => history.years[at].cap_on_credits(sheets[at]))
}

// The credits were used in their turns and only in the history's years, and expired when they
// should. `caps` has one for each year, starting at `first`.
pub spec fn are_credits_carried(credits: [Carryover], caps: [Cap], first: Year) -> Bool {
  opaque

  first + caps.size <= max_year + 1
    and is_oldest_first(credits)
    and is_by_priority(entries_of(credits))
    and is_placed(credits, caps, first)
    and fills_years(credits, caps, first)
    and spares_none_ahead(credits)
    and carries_only_unused(credits, caps, first, first + caps.size - 1)
    and is_unused_before(credits, first)
    and every each in credits { is_up_to_date(each, first + caps.size) }
}

spec fn has_no_cents(sheet: Return) -> Bool {
  sheet.loss_deduction.units % 100 == 0
    and sheet.credits_used.units % 100 == 0
    and sheet.tax.units % 100 == 0
}

pub spec fn are_rounded(years: [TaxYear], sheets: [Return]) -> Bool {
  sheets.size == years.size and every at, year in years {
    if year.whole_dollars { has_no_cents(sheets[at]) }
  }
}

pub spec fn is_unused_before(queue: [Carryover], first_year: Int) -> Bool {
  every year: Int { year >= first_year or cents_used(queue, year) == 0 }
}

// The losses were used oldest first and only in the history's years, and expired when they should.
pub spec fn are_losses_carried(history: History, queue: [Carryover]) -> Bool {
  is_oldest_first(queue)
    and is_by_priority(entries_of(queue))
    and is_used_in_order(queue)
    and is_unused_before(queue, history.years[0].year)
    and every each in queue {
      is_up_to_date(each, history.years[0].year + history.years.size)
    }
}

pub spec fn losses_in(carryovers: [Carryover]) -> [Carryover] {
  carryovers.filter(each => each.kind is :loss)
}

pub spec fn credits_in(carryovers: [Carryover]) -> [Carryover] {
  carryovers.filter(each => each.kind is :credit(_))
}

// The returns and the carryovers follow from the facts in those returns, and agree with each other.
pub spec fn is_worked_out(history: History, sheets: [Return], carryovers: [Carryover]) -> Bool {
  losses = losses_in(carryovers)
  credits = credits_in(carryovers)
  sheets.size == history.years.size
    and lists_each_once(history, sheets, entries_of(carryovers))
    and are_losses_carried(history, losses)
    and are_credits_carried(credits, caps_on_credits(history, sheets), history.years[0].year)
    and every at, year in history.years {
      is_right_before_credits(year, sheets[at], losses)
        and sheets[at].credits_used.units == cents_used(credits, year.year)
    }
}

// No credit is carried while its own year could use more of it.
pub spec fn no_credit_skips_its_year(
  history: History,
  sheets: [Return],
  credits: [Carryover],
) -> Bool {
  first = history.years[0].year
  carries_only_unused(
    credits,
    caps_on_credits(history, sheets),
    first,
    first + history.years.size - 1,
  )
}

pub spec fn have_same_facts(a: [Return], b: [Return]) -> Bool {
  a.size == b.size and every at in 0..a.size { has_same_facts(a[at], b[at]) }
}

pub spec fn are_equal(a: [Return], b: [Return]) -> Bool {
  a.size == b.size and every at in 0..a.size { a[at] == b[at] }
}

// The same amounts, with as much used in each year, as much expired and as much available.
pub spec fn are_alike(a: [Carryover], b: [Carryover]) -> Bool {
  identical(entries_of(a), entries_of(b)) and a.size == b.size and every at in 0..a.size {
    a[at].expired == b[at].expired
      and a[at].available == b[at].available
      and every year: Int { a[at].cents_used_in(year) == b[at].cents_used_in(year) }
  }
}

pub spec fn filed_returns(history: History) -> [Return] { history.years.map(year => year.filed) }

// The returns as they'll stand once the listed ones have been filed.
pub spec fn corrected_returns(years: [TaxYear], changes: [Change]) -> [Return] {
  years.map(year => if changes.first_where(each => each.year == year.year) is some(change) {
    change.corrected
  } else {
    year.filed
  })
}

pub spec fn corrects(corrections: [Correction], year: Int) -> Bool {
  any correction in corrections { correction.year == year }
}

// Each corrected year has its correction's facts, and every other has the ones that were filed.
pub spec fn is_amended(history: History, corrections: [Correction], sheets: [Return]) -> Bool {
  sheets.size == history.years.size and every at, year in history.years {
    (corrects(corrections, year.year) or has_same_facts(sheets[at], year.filed))
      and every correction in corrections {
        if correction.year == year.year { correction.is_applied(year.filed, sheets[at]) }
      }
  }
}

pub spec fn has_year(history: History, year: Int) -> Bool {
  any each in history.years { each.year == year }
}

// The history has heard of this credit, in its rules or on the return for `year`.
spec fn knows_credit(history: History, year: Int, name: Text) -> Bool {
  history.rules.credits.has(name)
    or any each in history.years { each.year == year and each.filed.credits_earned.has(name) }
}

pub spec fn names_known_credits(history: History, correction: Correction) -> Bool {
  every name: Text {
    if correction.credits_earned.has(name) { knows_credit(history, correction.year, name) }
  }
}

// The year really changes, and what has been paid for it becomes its corrected tax. If it's closed,
// any more that was paid stays paid.
pub spec fn settles(change: Change, year: TaxYear) -> Bool {
  paid = year.filed.tax.units + year.barred_refund.units
  paid_after = if year.closed_to_refunds {
    max(paid, change.corrected.tax.units)
  } else {
    change.corrected.tax.units
  }

  change.year == year.year
    and change.filed == year.filed
    and change.corrected != year.filed
    and change.balance.units == paid_after - paid
    and change.barred_refund.units == paid_after - change.corrected.tax.units
}

// What's owed for a year if `sheet` is filed for it, in cents.
pub spec fn cents_due_for(year: TaxYear, sheet: Return) -> Int {
  underpaid = sheet.tax.units - year.filed.tax.units - year.barred_refund.units
  if year.closed_to_refunds { max(underpaid, 0) } else { underpaid }
}

// The net balance of the first `count` years if `sheets` are filed for them, in cents.
pub spec fn cents_due(years: [TaxYear], sheets: [Return], count: Int) -> Int {
  decreases count

  if not (0 < count <= min(years.size, sheets.size)) { return 0 }
  cents_due(years, sheets, count - 1) + cents_due_for(years[count - 1], sheets[count - 1])
}

// `sheets` has the `amended` facts up to the year `last`, and the filed ones after it.
pub spec fn is_amended_through(
  history: History,
  amended: [Return],
  last: Int,
  sheets: [Return],
) -> Bool {
  amended.size == history.years.size
    and sheets.size == amended.size
    and every at, year in history.years {
      has_same_facts(sheets[at], if year.year <= last { amended[at] } else { year.filed })
    }
}

// `cents` is the net balance with only the corrections up to the year `last`.
pub spec fn is_balance_through(history: History, amended: [Return], last: Int, cents: Int) -> Bool {
  any sheets: List<Return>, carryovers: List<Carryover> {
    is_amended_through(history, amended, last, sheets)
      and is_worked_out(history, sheets, carryovers)
      and cents == cents_due(history.years, sheets, history.years.size)
  }
}

pub spec fn cents_shared(shares: [Share]) -> Int { shares.sum(share => share.balance.units) }

// Each share brings the total so far to the net balance with just the corrections up to its year.
// No year is as early as 0, so the share that has no year is the balance with no correction.
pub spec fn are_right_shares(history: History, amended: [Return], shares: [Share]) -> Bool {
  every at, share in shares {
    is_balance_through(history, amended, share.year else 0, cents_shared(shares[..at + 1]))
  }
}

// `years` has a none if any year is miscalculated, and then each corrected year once and in order.
pub spec fn are_share_years(
  corrections: [Correction],
  is_miscalculated: Bool,
  years: [Year?],
) -> Bool {
  years.has(none) == is_miscalculated
    and (every correction in corrections { years.has(correction.year) })
    and (every each in years {
      if each is some(year) { corrects(corrections, year) }
    })
    and every j in 0..years.size {
      every i in 0..j { (years[i] else 0) < (years[j] else 0) }
    }
}

pub spec fn is_earliest_first(changes: [Change]) -> Bool {
  every j in 0..changes.size {
    every i in 0..j { changes[i].year < changes[j].year }
  }
}

// `problem` truly says why an amount of this kind and origin can't be carried.
pub spec fn stops_carrying(history: History, problem: Problem, kind: Kind, origin: Int) -> Bool {
  match problem {
    :no_rule(of, from) => of == kind and from == origin and not history.rules.has_rule(kind, origin)
    :needs_earlier_years(of, from, back_to) => of == kind
      and kind is :loss
      and from == origin
      and reaches_unknown_year(history, origin, back_to)
      and any window: Window {
        history.rules.gives(kind, origin, window) and window.first == back_to
      }
    :no_such_year(_) | :miscalculated(_, _, _, _) => false
  }
}

pub spec fn cannot_carry(history: History, sheets: [Return], problem: Problem) -> Bool {
  match problem {
    :no_rule(kind, origin) | :needs_earlier_years(kind, origin, _) => {
      has_arisen = cents_arisen(history, sheets, kind, origin) > 0
      has_arisen and stops_carrying(history, problem, kind, origin)
    }
    :no_such_year(_) | :miscalculated(_, _, _, _) => false
  }
}

spec fn is_line(sheet: Return, line: Text, figure: Money) -> Bool {
  (line == "loss_deduction" and figure == sheet.loss_deduction)
    or (line == "credits_used" and figure == sheet.credits_used)
    or (line == "tax" and figure == sheet.tax)
}

// `problem` names a line that was filed with another figure than it has in `right`.
pub spec fn is_miscalculation(year: TaxYear, right: Return, problem: Problem) -> Bool {
  problem is :miscalculated(of, line, filed, computed)
    and of == year.year
    and filed != computed
    and is_line(year.filed, line, filed)
    and is_line(right, line, computed)
}

pub spec fn has_same_lines(a: Return, b: Return) -> Bool {
  a.loss_deduction == b.loss_deduction and a.credits_used == b.credits_used and a.tax == b.tax
}

// `named` has each year that was filed with other lines than it has in `right`, once and earliest
// first, and nothing else.
pub spec fn names_miscalculated(years: [TaxYear], right: [Return], named: [Year]) -> Bool {
  right.size == years.size
    and (every at, year in years {
      named.has(year.year) != has_same_lines(year.filed, right[at])
    })
    and (every each in named {
      any year in years { year.year == each }
    })
    and every j in 0..named.size {
      every i in 0..j { named[i] < named[j] }
    }
}

// `problem` is about a credit that the correction names and the history has never heard of.
pub spec fn is_unknown_credit(history: History, correction: Correction, problem: Problem) -> Bool {
  problem is :no_rule(:credit(name), year)
    and year == correction.year
    and correction.credits_earned.has(name)
    and not knows_credit(history, year, name)
}

// What a refusal says is true.
pub spec fn is_justified(
  history: History,
  amendment: MultiYearAmendment,
  problem: Problem,
) -> Bool {
  match problem {
    :no_such_year(year) => corrects(amendment.corrections, year) and not has_year(history, year)
    :miscalculated(_, _, _, _) => not amendment.correct_miscalculations
      and any right: List<Return>, carryovers: List<Carryover> {
        have_same_facts(right, filed_returns(history))
          and is_worked_out(history, right, carryovers)
          and any at, year in history.years { is_miscalculation(year, right[at], problem) }
      }
    :no_rule(_, _) | :needs_earlier_years(_, _, _) => {
      (any each in amendment.corrections { is_unknown_credit(history, each, problem) })
        or cannot_carry(history, filed_returns(history), problem)
        or (any sheets: List<Return>, carryovers: List<Carryover> {
          (have_same_facts(sheets, filed_returns(history))
              or is_amended(history, amendment.corrections, sheets))
            and is_worked_out(history, sheets, carryovers)
            and names_cut_off(history, credits_in(carryovers), problem)
        })
        or any sheets: List<Return> {
          is_amended(history, amendment.corrections, sheets)
            and cannot_carry(history, sheets, problem)
        }
    }
  }
}

spec fn has_same_law(a: TaxYear, b: TaxYear) -> Bool {
  a.year == b.year
    and identical(a.brackets, b.brackets)
    and a.loss_limit == b.loss_limit
    and a.credit_limit == b.credit_limit
    and a.whole_dollars == b.whole_dollars
}

// Two histories differ at most in what was filed, which years are closed and their barred refunds.
pub spec fn have_same_law(a: History, b: History) -> Bool {
  identical(a.rules, b.rules)
    and identical(a.brought_forward, b.brought_forward)
    and a.skip_earlier_years == b.skip_earlier_years
    and a.years.size == b.years.size
    and every at, year in a.years { has_same_law(year, b.years[at]) }
}

// `next` has each listed year's corrected return and barred refund, and is otherwise the same.
pub spec fn are_filed(years: [TaxYear], changes: [Change], next: [TaxYear]) -> Bool {
  next.size == years.size and every at, year in years {
    after = next[at]
    has_same_law(year, after)
      and after.closed_to_refunds == year.closed_to_refunds
      and if changes.first_where(each => each.year == year.year) is some(change) {
        identical(after.filed, change.corrected) and after.barred_refund == change.barred_refund
      } else {
        identical(after.filed, year.filed) and after.barred_refund == year.barred_refund
      }
  }
}

pub spec fn is_filed(history: History, changes: [Change], next: History) -> Bool {
  have_same_law(history, next) and are_filed(history.years, changes, next.years)
}
