// The library's entry point: amends some years, and reports on every year that this touches.

pub module

import json { Json }
import ./amendment { Amendment, Correction, Corrections, MultiYearAmendment }
import ./balances { list_changes, net_balance }
import ./carryover { Carryover }
import ./history { History, Years }
import ./ledger
import ./lemmas
import ./problem { Problem }
import ./promises {
  cents_shared, corrects, explains_balance, has_same_lines, has_year, have_same_facts, is_amended,
  is_justified, is_miscalculation, is_unknown_credit, names_known_credits, names_miscalculated,
  settles_each_year, shows_amended_history, shows_filed_history,
}
import ./shares { list_shares, share_years }
import ./tax_year { Return, TaxYear }
import ./units { Money, NonNegative, Year }

pub data Report {
  changes: List<Change>,  // earliest first
  balance: Money,         // of all the years together
  // The years whose filed lines don't follow from the filed facts and the rules, earliest first. If
  // there are any, `carryovers_before` is as it should have been filed, and not as it was.
  miscalculated_years: List<Year> = [],
  // Where the balance comes from, earliest year first. It's none if there's just one correction.
  by_correction: List<Share>? = none,
  // Each loss and then each credit, oldest first, as they stand after the last year.
  carryovers_before: List<Carryover>,
  carryovers_after: List<Carryover>,
}

Report is Json

// A year that needs amendment.
pub data Change {
  year: Year,
  filed: Return,
  corrected: Return,
  balance: Money,              // owed if it's positive, and refunded if it's negative
  barred_refund: NonNegative,  // all that stays overpaid because the year is closed
}

// What the correction to `year` adds to the net balance, once the earlier ones have been made. With
// no year, it's what correcting the miscalculated years comes to by itself, and it's listed first.
pub data Share { year: Year?, balance: Money }

// Amends one year. All that's claimed of `amend_years` holds here too.
pub fn amend(history: History, amendment: Amendment) -> Report fails Problem {
  claim never panics
  claim if succeeds {
    amend_years(history, amendment.to_multi_year()) returns same and identical(result, same)
  }

  claim if fails problem { is_justified(history, amendment.to_multi_year(), problem) }

  amend_years(history, amendment.to_multi_year())
}

// Amends several years together. promises.stet defines the words in these claims.
pub fn amend_years(history: History, amendment: MultiYearAmendment) -> Report fails Problem {
  claim never panics

  // A refusal's reason is true, so an amendment that nothing is wrong with is accepted.
  claim if fails problem { is_justified(history, amendment, problem) }
  claim if succeeds {
    every correction in amendment.corrections { has_year(history, correction.year) }
  }

  // A misspelled credit is never passed over, whatever amount it's given.
  claim if succeeds {
    every correction in amendment.corrections { names_known_credits(history, correction) }
  }

  // Each part of the report is right.
  claim if succeeds { shows_filed_history(result, history) }
  claim if succeeds {
    shows_amended_history(result, history, amendment.corrections)
  }

  claim if succeeds { settles_each_year(result, history) }
  claim if succeeds { explains_balance(result, history, amendment.corrections) }

  claim if succeeds and not amendment.correct_miscalculations {
    result.miscalculated_years.is_empty()
  }

  // A year that's closed to refunds yields none.
  claim if succeeds {
    every change in result.changes {
      every each in history.years {
        if each.year == change.year and each.closed_to_refunds { change.balance >= 0 }
      }
    }
  }

  // No cent of the balance is left unexplained, or explained twice.
  claim if succeeds and result.by_correction is some(shares) {
    cents_shared(shares) == result.balance.units
  }

  check_corrections(history, amendment.corrections)

  before = ledger.compute_for_filing(history, history.years.map(year => year.filed))
  miscalculated_years =
    list_miscalculated(history.years, before.prepared, amendment.correct_miscalculations)
  proof lemmas.ledger_backs_filed_returns(history, before)

  drafts = amended_drafts(history, amendment.corrections)
  after = ledger.compute_for_filing(history, drafts)
  changes = list_changes(history.years, after.prepared)
  proof lemmas.ledger_backs_changes(history, amendment.corrections, drafts, after, changes)

  by_correction = if amendment.corrections.size > 1 {
    years = share_years(amendment.corrections, not miscalculated_years.is_empty())
    shares = list_shares(history, drafts, years)
    proof lemmas.shares_add_up(history, amendment.corrections, drafts, after, shares)
    shares
  } else {
    none
  }

  Report {
    changes,
    balance: net_balance(changes),
    miscalculated_years,
    by_correction,
    carryovers_before: before.carryovers,
    carryovers_after: after.carryovers,
  }
}

// The filed returns with their facts corrected. The lines that follow from those aren't updated.
fn amended_drafts(history: History, corrections: Corrections) -> List<Return> {
  proved require every correction in corrections { has_year(history, correction.year) }
  claim is_amended(history, corrections, result)

  var drafts = history.years.map(year => year.filed)
  for correction in corrections {
    at = correction.year - history.first_year()
    drafts[at] = correction.apply_to(history.years[at].filed)
  }

  drafts
}

// Goes earliest year first, so that the order they were given in can't decide the reason.
fn check_corrections(history: History, corrections: Corrections) {
  claim if succeeds {
    every each in corrections {
      has_year(history, each.year) and names_known_credits(history, each)
    }
  }

  claim if fails problem {
    (any each in corrections { is_unknown_credit(history, each, problem) })
      or (problem is :no_such_year(year)
        and corrects(corrections, year)
        and not has_year(history, year))
  }

  for correction in corrections.sorted_by(each => each.year) {
    check_correction(history, correction)
  }
}

fn check_correction(history: History, correction: Correction) {
  claim if succeeds {
    has_year(history, correction.year) and names_known_credits(history, correction)
  }

  claim if fails problem {
    is_unknown_credit(history, correction, problem)
      or (problem == :no_such_year(correction.year) and not has_year(history, correction.year))
  }

  year = history.years.get(correction.year - history.first_year())
    else fail Problem.no_such_year(correction.year)

  // Otherwise, withdrawing a credit under a misspelled name would leave it as it was filed.
  for name in correction.credits_earned.keys() {
    if not history.rules.credits.has(name) and not year.filed.credits_earned.has(name) {
      fail Problem.no_rule(:credit(name), year.year)
    }
  }
}

// Unless they're to be corrected, the first of these years is refused. Otherwise a mistyped bracket
// or rule would show up as a refund from the amendment.
fn list_miscalculated(years: Years, computed: [Return], may_correct: Bool) -> List<Year> {
  proved require have_same_facts(computed, years.map(year => year.filed))
  claim if succeeds { names_miscalculated(years, computed, result) }
  claim if succeeds { may_correct or result.is_empty() }
  claim if succeeds {
    result.is_empty() == every at, year in years { computed[at] == year.filed }
  }

  claim if fails problem {
    not may_correct and any at, year in years { is_miscalculation(year, computed[at], problem) }
  }

  var found = List<Year>()
  for at, year in years {
    invariant names_miscalculated(years[..at], computed[..at], found)

    if find_miscalculation(year, computed[at]) is some(problem) {
      if not may_correct { fail problem }
      found.push(year.year)
    }
  }

  found
}

// Names the first line that wasn't filed as it's computed.
fn find_miscalculation(year: TaxYear, computed: Return) -> Problem? {
  claim (result is none) == has_same_lines(year.filed, computed)
  claim if result is some(problem) { is_miscalculation(year, computed, problem) }

  for (line, filed, expected) in [
    ("loss_deduction", year.filed.loss_deduction, computed.loss_deduction),
    ("credits_used", year.filed.credits_used, computed.credits_used),
    ("tax", year.filed.tax, computed.tax),
  ] {
    if filed != expected {
      return Problem.miscalculated(year.year, line, filed, expected)
    }
  }

  none
}
