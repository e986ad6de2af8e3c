// Facts about the promises that several proofs need.
import ./amendment { Correction }
import ./carryover { Carryover, Kind }
import ./credits { are_expired }
import ./history { History }
import ./ledger { Ledger }
import ./promises {
  are_credits_carried, are_equal, are_right_shares, are_rounded, caps_on_credits, cents_arisen,
  cents_due, cents_shared, corrected_returns, credits_in, filed_returns, have_same_facts,
  is_amended, is_amended_through, is_worked_out, lists_each_once, losses_in,
}
import ./queue { Entry, entries_of, is_by_priority }
import ./ripple { Change, Share }
import ./tax_year { Return, TaxYear }
import ./turn_lemmas { caps_are_rounded, placing_gives_order_of_use, uses_are_within }
import ./turns { Cap, fills_years, is_placed }
import ./uniqueness { is_the_only_answer }
import ./units { Year, max_figure, max_year }

// What arises in a year depends on its facts alone.
pub proof fn only_facts_arise(history: History, a: [Return], b: [Return]) {
  require have_same_facts(a, b)
  claim every kind: Kind, origin: Int {
    cents_arisen(history, a, kind, origin) == cents_arisen(history, b, kind, origin)
  }
}

pub proof fn kinds_come_apart(losses: [Carryover], credits: [Carryover]) {
  require every each in losses { each.kind is :loss }
  require every each in credits { each.kind is :credit(_) }
  claim identical(losses_in(losses + credits), losses)
  claim identical(credits_in(losses + credits), credits)
}

pub proof fn windows_cover_origins(
  history: History,
  sheets: [Return],
  losses: [Entry],
  credits: [Entry],
) {
  require lists_each_once(history, sheets, losses + credits)
  claim every entry in credits { entry.window.covers(entry.origin) }
}

pub proof fn placed_credits_are_carried(
  unused: [Carryover],
  credits: [Carryover],
  caps: [Cap],
  first: Year,
) {
  require identical(entries_of(credits), entries_of(unused)), is_by_priority(entries_of(unused))
  require every entry in entries_of(unused) { entry.window.covers(entry.origin) }
  require is_placed(credits, caps, first), fills_years(credits, caps, first), caps_are_rounded(caps)
  require first + caps.size <= max_year + 1, are_expired(credits, first + caps.size)
  claim are_credits_carried(credits, caps, first)

  last = first + caps.size - 1

  placing_gives_order_of_use(credits, caps, first, last, last)
  uses_are_within(credits, first, last)
}

// The filed returns have the ledger's amounts, and are worked out if their other lines match too.
pub proof fn ledger_backs_filed_returns(history: History, before: Ledger) {
  require before.follows_from(history, filed_returns(history))
  claim lists_each_once(history, filed_returns(history), entries_of(before.carryovers))
  claim if are_equal(before.prepared, filed_returns(history)) {
    is_worked_out(history, filed_returns(history), before.carryovers)
  }

  filed = filed_returns(history)
  only_facts_arise(history, before.prepared, filed)
  if are_equal(before.prepared, filed) {
    equal_returns_are_worked_out(history, before.prepared, filed, before.carryovers)
  }
}

// What holds of the ledger's returns holds of the ones that a report leaves the taxpayer with.
pub proof fn ledger_backs_changes(
  history: History,
  corrections: [Correction],
  drafts: [Return],
  after: Ledger,
  changes: [Change],
) {
  require is_amended(history, corrections, drafts), after.follows_from(history, drafts)
  require are_equal(after.prepared, corrected_returns(history.years, changes))

  spec corrected = corrected_returns(history.years, changes)
  claim is_amended(history, corrections, corrected)
    and is_worked_out(history, corrected, after.carryovers)
  claim are_rounded(history.years, corrected)
  claim cents_due(history.years, corrected, history.years.size)
    == cents_due(history.years, after.prepared, history.years.size)

  same_facts_are_amended(history, corrections, drafts, after.prepared)
  equal_returns_have_same_facts(after.prepared, corrected)
  equal_returns_are_worked_out(history, after.prepared, corrected, after.carryovers)
  worked_out_returns_are_rounded(history, corrected, after.carryovers)
}

// Equal returns may still differ in the order of their credits, which makes no difference.
proof fn equal_returns_are_worked_out(
  history: History,
  a: [Return],
  b: [Return],
  carryovers: [Carryover],
) {
  require are_equal(a, b), is_worked_out(history, a, carryovers)
  claim is_worked_out(history, b, carryovers)

  only_facts_arise(history, a, b)
  prove identical(caps_on_credits(history, a), caps_on_credits(history, b))
}

proof fn worked_out_returns_are_rounded(
  history: History,
  sheets: [Return],
  carryovers: [Carryover],
) {
  require is_worked_out(history, sheets, carryovers)
  claim are_rounded(history.years, sheets)

  prove every at, year in history.years {
    caps_on_credits(history, sheets)[at].whole_dollars == year.whole_dollars
  }
}

proof fn equal_returns_have_same_facts(a: [Return], b: [Return]) {
  require are_equal(a, b)
  claim have_same_facts(b, a)
}

proof fn same_facts_are_amended(
  history: History,
  corrections: [Correction],
  a: [Return],
  b: [Return],
) {
  require have_same_facts(b, a), is_amended(history, corrections, a)
  claim is_amended(history, corrections, b)
}

pub proof fn equal_returns_owe_the_same(years: [TaxYear], a: [Return], b: [Return], count: Int) {
  require are_equal(a, b)
  claim cents_due(years, a, count) == cents_due(years, b, count)
  decreases count

  if count > 0 { equal_returns_owe_the_same(years, a, b, count - 1) }
}

// A net balance lies between refunding all of the filed tax and raising each year's to the largest
// figure. So the difference between two of them fits in a Money, though twice one of them may not.
pub spec fn is_possible_balance(years: [TaxYear], count: Int, cents: Int) -> Bool {
  0 <= count <= years.size
    and 0 <= cents + years[..count].sum(year => year.filed.tax.units) <= count * max_figure.units
}

pub proof fn balance_is_possible(years: [TaxYear], sheets: [Return], count: Int) {
  require 0 <= count <= years.size, sheets.size == years.size
  claim is_possible_balance(years, count, cents_due(years, sheets, count))
  claim is_possible_balance(years, count, 0)
  decreases count

  if count > 0 { balance_is_possible(years, sheets, count - 1) }
}

// Leaving out the later corrections brings no new reason to refuse.
pub proof fn arises_in_one_or_the_other(
  history: History,
  amended: [Return],
  last: Int,
  sheets: [Return],
) {
  require is_amended_through(history, amended, last, sheets)
  claim every kind: Kind, origin: Int {
    cents_arisen(history, sheets, kind, origin) == cents_arisen(
      history,
      if origin <= last { amended } else { filed_returns(history) },
      kind,
      origin,
    )
  }
}

// The last share has all of the corrections, and those can only be worked out in one way.
pub proof fn shares_add_up(
  history: History,
  corrections: [Correction],
  amended: [Return],
  after: Ledger,
  shares: [Share],
) {
  require is_amended(history, corrections, amended), after.follows_from(history, amended)
  require are_right_shares(history, amended, shares)
  require shares.size > 0,
    every each in corrections { each.year <= (shares[shares.size - 1].year else 0) }
  claim cents_shared(shares) == cents_due(history.years, after.prepared, history.years.size)

  corrected = after.prepared
  last = shares[shares.size - 1].year else 0
  prove every sheets: List<Return>, others: List<Carryover> {
    if is_amended_through(history, amended, last, sheets)
        and is_worked_out(history, sheets, others) {
      cents_due(history.years, sheets, history.years.size)
        == cents_due(history.years, corrected, history.years.size)
    }
  } by {
    all_are_made_by(history, corrections, amended, last, sheets)
    same_facts_as_a_third(sheets, corrected, amended)
    is_the_only_answer(history, sheets, others, corrected, after.carryovers)
    equal_returns_owe_the_same(history.years, sheets, corrected, history.years.size)
  }
}

proof fn all_are_made_by(
  history: History,
  corrections: [Correction],
  amended: [Return],
  last: Int,
  sheets: [Return],
) {
  require is_amended(history, corrections, amended), every each in corrections { each.year <= last }
  require is_amended_through(history, amended, last, sheets)
  claim have_same_facts(sheets, amended)
}

proof fn same_facts_as_a_third(a: [Return], b: [Return], third: [Return]) {
  require have_same_facts(a, third), have_same_facts(b, third)
  claim have_same_facts(a, b)
}
