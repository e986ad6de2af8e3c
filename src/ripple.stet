// The library's entry point: amends one year, and reports on every year that this touches.
import ./amendment { Amendment }
import ./carryover { Carryover }
import ./history { History }
import ./ledger
import ./problem { Problem }
import ./tax_year { Return, TaxYear }
import ./units { Money, Year }

pub data Report {
  changes: List<Change>,  // earliest first
  balance: Money,         // of all the years together
  // Each loss and then each credit, oldest first, as they stand after the last year.
  carryovers_before: List<Carryover>,
  carryovers_after: List<Carryover>,
}

// A year that needs amendment. A positive balance is owed, and a negative one is a refund.
pub data Change { year: Year, filed: Return, corrected: Return, balance: Money }

pub fn amend(history: History, amendment: Amendment) -> Report {
  claim if succeeds {
    result.balance == result.changes.sum(change => change.balance)
  }

  amended = history.years.find_where(each => each.year == amendment.year)
    else fail Problem.no_such_year(amendment.year)

  var drafts = history.years.map(year => year.filed)
  before = ledger.compute(history, drafts)
  drafts[amended] = amendment.apply_to(drafts[amended])
  after = ledger.compute(history, drafts)

  changes = list_changes(history.years, after.prepared)
  Report {
    changes,
    balance: changes.sum(change => change.balance),
    carryovers_before: before.carryovers(),
    carryovers_after: after.carryovers(),
  }
}

fn list_changes(years: [TaxYear], corrected: [Return]) -> List<Change> {
  var changes = List<Change>()
  for at, year in years {
    if corrected[at] != year.filed { changes.push(settle(year, corrected[at])) }
  }

  changes
}

fn settle(year: TaxYear, corrected: Return) -> Change {
  Change { year: year.year, filed: year.filed, corrected, balance: corrected.tax - year.filed.tax }
}
