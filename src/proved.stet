// Rules that compare calls of `amend_years`.
import ./amendment { Correction, MultiYearAmendment, has_each_year_once }
import ./carryover { Carryover }
import ./filing { history_after, is_report_on }
import ./history { History }
import ./lemmas { equal_returns_owe_the_same, only_facts_arise }
import ./problem { Problem }
import ./promises {
  are_alike, are_equal, cannot_carry, caps_on_credits, cents_due, cents_due_for, corrected_returns,
  corrects, credits_in, filed_returns, has_year, have_same_facts, have_same_law, is_amended,
  is_earliest_first, is_filed, is_justified, is_worked_out, lists_each_once, losses_in,
  names_known_credits, names_miscalculated, none_is_cut_off, settles,
}
import ./queue { Entry, entries_of }
import ./ripple { Change, amend_years }
import ./tax_year { Return, TaxYear }
import ./uniqueness { is_the_only_answer }

spec fn carry_alike(a: [Carryover], b: [Carryover]) -> Bool {
  are_alike(losses_in(a), losses_in(b)) and are_alike(credits_in(a), credits_in(b))
}

// Whichever years are closed, the corrected returns and the carryovers are the same.
pub proof fn closing_changes_no_figure(a: History, b: History, amendment: MultiYearAmendment) {
  require have_same_law(a, b), identical(filed_returns(a), filed_returns(b))
  claim if amend_years(a, amendment) returns one and amend_years(b, amendment) returns other {
    are_equal(corrected_returns(a.years, one.changes), corrected_returns(b.years, other.changes))
      and carry_alike(one.carryovers_after, other.carryovers_after)
  }

  if amend_years(a, amendment) returns one and amend_years(b, amendment) returns other {
    a_sheets = corrected_returns(a.years, one.changes)
    b_sheets = corrected_returns(b.years, other.changes)
    prove every at in 0..a.years.size { identical(a.years[at].filed, filed_returns(b)[at]) }
    amends_one_way(b, amendment.corrections, a_sheets, b_sheets)
    only_law_matters(a, b, a_sheets, one.carryovers_after)
    is_the_only_answer(b, a_sheets, one.carryovers_after, b_sheets, other.carryovers_after)
  }
}

// Once the corrected returns are filed, the same amendment is accepted and changes nothing.
pub proof fn nothing_more_changes(
  history: History,
  refiled: History,
  amendment: MultiYearAmendment,
) {
  require have_same_law(history, refiled)
  claim if amend_years(history, amendment) returns first
      and identical(filed_returns(refiled), corrected_returns(history.years, first.changes)) {
    not (amend_years(refiled, amendment) fails)
      and (if amend_years(refiled, amendment) returns second {
        second.changes.is_empty() and carry_alike(first.carryovers_after, second.carryovers_after)
      })
  }

  if amend_years(history, amendment) returns first
      and identical(filed_returns(refiled), corrected_returns(history.years, first.changes)) {
    filed = filed_returns(refiled)
    only_law_matters(history, refiled, filed, first.carryovers_after)
    amending_again_changes_nothing(history, refiled, amendment.corrections)
    if amend_years(refiled, amendment) fails problem {
      nothing_justifies_refusal(refiled, amendment, first.carryovers_after, problem)
    }

    if amend_years(refiled, amendment) returns second {
      sheets = corrected_returns(refiled.years, second.changes)
      amends_one_way(refiled, amendment.corrections, filed, sheets)
      is_the_only_answer(refiled, filed, first.carryovers_after, sheets, second.carryovers_after)
      equal_returns_list_no_year(refiled, second.changes)
    }
  }
}

// `history_after` takes any report on its history. What it gives has no miscalculated year,
// whatever is amended next, and the same amendment is accepted and lists no year.
pub proof fn next_history_is_settled(
  history: History,
  amendment: MultiYearAmendment,
  later: MultiYearAmendment,
) {
  claim if amend_years(history, amendment) returns report { is_report_on(history, report.changes) }
  claim if amend_years(history, amendment) returns report
      and history_after(history, report) returns next {
    not (amend_years(next, amendment) fails)
      and (if amend_years(next, amendment) returns again { again.changes.is_empty() })
      and (if amend_years(next, later) returns other { other.miscalculated_years.is_empty() })
  }

  if amend_years(history, amendment) returns report {
    is_report_on_its_history(history, report.changes)
    if history_after(history, report) returns next {
      files_the_corrected_returns(history, report.changes, next)
      nothing_more_changes(history, next, amendment)
      only_law_matters(history, next, filed_returns(next), report.carryovers_after)
      none_is_miscalculated(next, report.carryovers_after, later)
    }
  }
}

// The order of the corrections changes no return, carryover or net balance.
pub proof fn order_changes_no_figure(
  history: History,
  a: MultiYearAmendment,
  b: MultiYearAmendment,
) {
  require is_permutation(a.corrections, b.corrections)
  claim if amend_years(history, a) returns one and amend_years(history, b) returns other {
    are_equal(
      corrected_returns(history.years, one.changes),
      corrected_returns(history.years, other.changes),
    )
      and carry_alike(one.carryovers_after, other.carryovers_after)
      and one.balance == other.balance
  }

  if amend_years(history, a) returns one and amend_years(history, b) returns other {
    a_sheets = corrected_returns(history.years, one.changes)
    b_sheets = corrected_returns(history.years, other.changes)
    order_amends_alike(history, a.corrections, b.corrections, a_sheets)
    amends_one_way(history, b.corrections, a_sheets, b_sheets)
    is_the_only_answer(history, a_sheets, one.carryovers_after, b_sheets, other.carryovers_after)
    equal_returns_owe_the_same(history.years, a_sheets, b_sheets, history.years.size)
  }
}

// Filing some of the corrections first and the rest afterward ends with the same returns and
// carryovers, and never costs less. `rest` can be split in its turn, down to one at a time.
pub proof fn together_never_costs_more(
  history: History,
  whole: MultiYearAmendment,
  first: MultiYearAmendment,
  rest: MultiYearAmendment,
) {
  require is_permutation(first.corrections + rest.corrections, whole.corrections)
  claim if amend_years(history, whole) returns together
      and amend_years(history, first) returns one
      and history_after(history, one) returns next
      and amend_years(next, rest) returns two {
    are_equal(
      corrected_returns(history.years, together.changes),
      corrected_returns(next.years, two.changes),
    )
      and carry_alike(together.carryovers_after, two.carryovers_after)
      and together.balance.units <= one.balance.units + two.balance.units
  }

  if amend_years(history, whole) returns together
      and amend_years(history, first) returns one
      and history_after(history, one) returns next
      and amend_years(next, rest) returns two {
    sheets = corrected_returns(history.years, together.changes)
    halfway = corrected_returns(history.years, one.changes)
    stepped = corrected_returns(next.years, two.changes)
    files_the_corrected_returns(history, one.changes, next)
    share_no_year(first.corrections, rest.corrections, whole.corrections)
    amends_in_two_steps(history, first.corrections, next, rest.corrections, stepped)
    order_amends_alike(history, first.corrections + rest.corrections, whole.corrections, stepped)
    amends_one_way(history, whole.corrections, sheets, stepped)
    only_law_matters(history, next, sheets, together.carryovers_after)
    is_the_only_answer(next, sheets, together.carryovers_after, stepped, two.carryovers_after)

    equal_returns_owe_the_same(history.years, sheets, stepped, history.years.size)
    filing_pays_what_is_due(history, one.changes, next)
    two_steps_cost_no_less(history.years, halfway, next.years, stepped, history.years.size)
  }
}

proof fn equal_returns_list_no_year(history: History, changes: [Change]) {
  require are_equal(filed_returns(history), corrected_returns(history.years, changes))
  require every change in changes {
    any year in history.years { settles(change, year) }
  }

  claim changes.is_empty()

  if changes.first() is some(change) {
    at = change.year - history.years[0].year
    prove filed_returns(history)[at] == corrected_returns(history.years, changes)[at]
  }
}

proof fn is_report_on_its_history(history: History, changes: List<Change>) {
  require is_earliest_first(changes)
  require every change in changes {
    any year in history.years { settles(change, year) }
  }

  claim is_report_on(history, changes)
}

proof fn files_the_corrected_returns(history: History, changes: [Change], next: History) {
  require is_filed(history, changes, next)
  claim identical(filed_returns(next), corrected_returns(history.years, changes))
}

proof fn none_is_miscalculated(
  history: History,
  carryovers: [Carryover],
  amendment: MultiYearAmendment,
) {
  require is_worked_out(history, filed_returns(history), carryovers)
  claim if amend_years(history, amendment) returns report { report.miscalculated_years.is_empty() }

  if amend_years(history, amendment) returns report {
    filed = filed_returns(history)
    prove every right: List<Return> {
      if have_same_facts(right, filed)
          and is_worked_out(history, right, report.carryovers_before)
          and names_miscalculated(history.years, right, report.miscalculated_years) {
        report.miscalculated_years.is_empty()
      }
    } by {
      is_the_only_answer(history, right, report.carryovers_before, filed, carryovers)
      if report.miscalculated_years.first() is some(year) {
        at = year - history.years[0].year
        prove right[at] == history.years[at].filed
      }
    }
  }
}

proof fn order_amends_alike(history: History, a: [Correction], b: [Correction], sheets: [Return]) {
  require is_permutation(a, b), is_amended(history, a, sheets)
  claim is_amended(history, b, sheets)
}

proof fn share_no_year(first: [Correction], rest: [Correction], whole: [Correction]) {
  require is_permutation(first + rest, whole), has_each_year_once(whole)
  claim every each in first { not corrects(rest, each.year) }
}

proof fn amends_in_two_steps(
  history: History,
  first: [Correction],
  next: History,
  rest: [Correction],
  sheets: [Return],
) {
  require have_same_law(history, next), every each in first { not corrects(rest, each.year) }
  require is_amended(history, first, filed_returns(next)), is_amended(next, rest, sheets)
  claim is_amended(history, first + rest, sheets)
}

// By `next`, each year's balance for `sheets` has been paid or refunded.
spec fn are_paid(years: [TaxYear], sheets: [Return], next: [TaxYear]) -> Bool {
  sheets.size == years.size and next.size == years.size and every at, year in years {
    next[at].closed_to_refunds == year.closed_to_refunds
      and next[at].filed.tax.units + next[at].barred_refund.units
        == year.filed.tax.units + year.barred_refund.units + cents_due_for(year, sheets[at])
  }
}

proof fn filing_pays_what_is_due(history: History, changes: [Change], next: History) {
  require is_filed(history, changes, next)
  require every change in changes {
    any year in history.years { settles(change, year) }
  }

  claim are_paid(history.years, corrected_returns(history.years, changes), next.years)
}

// An open year comes to the same either way, and a closed one keeps what it was paid halfway.
proof fn two_steps_cost_no_less(
  years: [TaxYear],
  halfway: [Return],
  next: [TaxYear],
  sheets: [Return],
  count: Int,
) {
  require are_paid(years, halfway, next), sheets.size == years.size
  claim cents_due(years, sheets, count)
    <= cents_due(years, halfway, count) + cents_due(next, sheets, count)
  decreases count

  if count > 0 {
    two_steps_cost_no_less(years, halfway, next, sheets, count - 1)
  }
}

proof fn nothing_justifies_refusal(
  history: History,
  amendment: MultiYearAmendment,
  carryovers: [Carryover],
  problem: Problem,
) {
  require is_worked_out(history, filed_returns(history), carryovers)
  require is_amended(history, amendment.corrections, filed_returns(history))
  require none_is_cut_off(history, credits_in(carryovers))
  require every correction in amendment.corrections {
    has_year(history, correction.year) and names_known_credits(history, correction)
  }

  claim not is_justified(history, amendment, problem)

  filed = filed_returns(history)
  prove every right: List<Return>, others: List<Carryover> {
    if have_same_facts(right, filed) and is_worked_out(history, right, others) {
      are_equal(right, filed)
    }
  } by {
    is_the_only_answer(history, right, others, filed, carryovers)
  }

  prove every sheets: List<Return>, others: List<Carryover> {
    if (have_same_facts(sheets, filed) or is_amended(history, amendment.corrections, sheets))
        and is_worked_out(history, sheets, others) {
      none_is_cut_off(history, credits_in(others))
    }
  } by {
    if not have_same_facts(sheets, filed) {
      amends_one_way(history, amendment.corrections, sheets, filed)
    }
  }

  all_can_be_carried(history, filed, entries_of(carryovers), problem)
  prove every sheets: List<Return> {
    if is_amended(history, amendment.corrections, sheets) {
      not cannot_carry(history, sheets, problem)
    }
  } by {
    only_facts_arise(history, sheets, filed)
  }
}

proof fn all_can_be_carried(
  history: History,
  sheets: [Return],
  entries: [Entry],
  problem: Problem,
) {
  require lists_each_once(history, sheets, entries)
  claim not cannot_carry(history, sheets, problem)
}

proof fn amending_again_changes_nothing(
  history: History,
  refiled: History,
  corrections: [Correction],
) {
  require have_same_law(history, refiled), is_amended(history, corrections, filed_returns(refiled))
  claim is_amended(refiled, corrections, filed_returns(refiled))
}

proof fn amends_one_way(history: History, corrections: [Correction], a: [Return], b: [Return]) {
  require is_amended(history, corrections, a), is_amended(history, corrections, b)
  claim have_same_facts(a, b)

  prove every at in 0..a.size {
    every name: Text {
      a[at].credits_earned.get(name) == b[at].credits_earned.get(name)
    }
  }
}

proof fn only_law_matters(a: History, b: History, sheets: [Return], carryovers: [Carryover]) {
  require have_same_law(a, b), is_worked_out(a, sheets, carryovers)
  claim is_worked_out(b, sheets, carryovers)

  prove identical(caps_on_credits(a, sheets), caps_on_credits(b, sheets))
}
