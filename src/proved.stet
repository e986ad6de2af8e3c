// Rules that compare two calls of `amend_years`.
import ./amendment { Correction, MultiYearAmendment }
import ./carryover { Carryover, Window }
import ./history { History }
import ./lemmas { only_facts_arise }
import ./pool { Entry, entries_of }
import ./problem { Problem }
import ./promises {
  are_alike, are_equal, cannot_carry, cents_arisen, corrected_returns, credits_in, filed_returns,
  has_year, have_same_facts, have_same_law, is_amended, is_justified, is_worked_out,
  lists_each_once, losses_in, names_known_credits, times_listed,
}
import ./ripple { Report, amend_years }
import ./tax_year { Return }
import ./uniqueness { is_the_only_answer }

spec fn carry_alike(a: [Carryover], b: [Carryover]) -> Bool {
  are_alike(losses_in(a), losses_in(b)) and are_alike(credits_in(a), credits_in(b))
}

// Whichever years are closed, the corrected returns and the carryovers are the same.
pub proof fn closing_changes_no_figure(a: History, b: History, amendment: MultiYearAmendment) {
  require have_same_law(a, b), identical(filed_returns(a), filed_returns(b))
  claim if amend_years(a, amendment) returns one and amend_years(b, amendment) returns other {
    are_equal(corrected_returns(a.years, one.changes), corrected_returns(b.years, other.changes))
      and carry_alike(one.carryovers_after, other.carryovers_after)
  }

  if amend_years(a, amendment) returns one and amend_years(b, amendment) returns other {
    a_sheets = corrected_returns(a.years, one.changes)
    b_sheets = corrected_returns(b.years, other.changes)
    prove every at in 0..a.years.size { identical(a.years[at].filed, filed_returns(b)[at]) }
    amends_one_way(b, amendment.corrections, a_sheets, b_sheets)
    only_law_matters(a, b, a_sheets, one.carryovers_after)
    is_the_only_answer(b, a_sheets, one.carryovers_after, b_sheets, other.carryovers_after)
  }
}

// Once the corrected returns are filed, the same amendment is accepted and changes nothing.
pub proof fn nothing_more_changes(
  history: History,
  refiled: History,
  amendment: MultiYearAmendment,
) {
  require have_same_law(history, refiled)
  claim if amend_years(history, amendment) returns first
      and identical(filed_returns(refiled), corrected_returns(history.years, first.changes)) {
    not (amend_years(refiled, amendment) fails)
      and (if amend_years(refiled, amendment) returns second {
        second.changes.is_empty() and carry_alike(first.carryovers_after, second.carryovers_after)
      })
  }

  if amend_years(history, amendment) returns first
      and identical(filed_returns(refiled), corrected_returns(history.years, first.changes)) {
    filed = filed_returns(refiled)
    only_law_matters(history, refiled, filed, first.carryovers_after)
    amending_again_changes_nothing(history, refiled, amendment.corrections)
    if amend_years(refiled, amendment) fails problem {
      nothing_justifies_refusal(refiled, amendment, first.carryovers_after, problem)
    }

    if amend_years(refiled, amendment) returns second {
      sheets = corrected_returns(refiled.years, second.changes)
      amends_one_way(refiled, amendment.corrections, filed, sheets)
      is_the_only_answer(refiled, filed, first.carryovers_after, sheets, second.carryovers_after)
      if second.changes.first() is some(change) {
        at = change.year - refiled.years[0].year
        prove change.corrected != refiled.years[at].filed
        prove identical(sheets[at], change.corrected)
        prove filed[at] == sheets[at]
      }
    }
  }
}

proof fn nothing_justifies_refusal(
  history: History,
  amendment: MultiYearAmendment,
  carryovers: [Carryover],
  problem: Problem,
) {
  require is_worked_out(history, filed_returns(history), carryovers)
  require is_amended(history, amendment.corrections, filed_returns(history))
  require every correction in amendment.corrections {
    has_year(history, correction.year) and names_known_credits(history, correction)
  }

  claim not is_justified(history, amendment, problem)

  filed = filed_returns(history)
  prove every right: List<Return>, others: List<Carryover> {
    if have_same_facts(right, filed) and is_worked_out(history, right, others) {
      are_equal(right, filed)
    }
  } by {
    is_the_only_answer(history, right, others, filed, carryovers)
  }

  all_can_be_carried(history, filed, entries_of(carryovers), problem)
  prove every sheets: List<Return> {
    if is_amended(history, amendment.corrections, sheets) {
      not cannot_carry(history, sheets, problem)
    }
  } by {
    amends_one_way(history, amendment.corrections, sheets, filed)
    only_facts_arise(history, sheets, filed)
  }
}

proof fn all_can_be_carried(
  history: History,
  sheets: [Return],
  entries: [Entry],
  problem: Problem,
) {
  require lists_each_once(history, sheets, entries)
  claim not cannot_carry(history, sheets, problem)

  if problem is :no_rule(kind, origin) | :needs_earlier_years(kind, origin, _)
      and cents_arisen(history, sheets, kind, origin) > 0 {
    prove times_listed(entries, kind, origin) > 0
    if entries.first_where(each => each.kind == kind and each.origin == origin) is some(entry) {
      prove every window: Window {
        if history.rules.gives(kind, origin, window) { window.first == entry.window.first }
      }
    }
  }
}

proof fn amending_again_changes_nothing(
  history: History,
  refiled: History,
  corrections: [Correction],
) {
  require have_same_law(history, refiled), is_amended(history, corrections, filed_returns(refiled))
  claim is_amended(refiled, corrections, filed_returns(refiled))
}

proof fn amends_one_way(history: History, corrections: [Correction], a: [Return], b: [Return]) {
  require is_amended(history, corrections, a), is_amended(history, corrections, b)
  claim have_same_facts(a, b)

  prove every at in 0..a.size {
    every name: Text {
      a[at].credits_earned.get(name) == b[at].credits_earned.get(name)
    }
  }
}

proof fn only_law_matters(a: History, b: History, sheets: [Return], carryovers: [Carryover]) {
  require have_same_law(a, b), is_worked_out(a, sheets, carryovers)
  claim is_worked_out(b, sheets, carryovers)
}
