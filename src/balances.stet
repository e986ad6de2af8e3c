// Lists the years whose returns change, and says what is owed or refunded for them.
import ./history { Years }
import ./promises { are_equal, cents_due, corrected_returns, is_earliest_first, settles }
import ./ripple { Change }
import ./tax_year { Return, TaxYear }
import ./units { Money, max_figure, max_year }

pub fn list_changes(years: Years, corrected: [Return]) -> List<Change> {
  require corrected.size == years.size
  claim are_equal(corrected, corrected_returns(years, result))
  claim is_earliest_first(result) and result.size <= years.size
  claim result.sum(change => change.balance.units) == cents_due(years, corrected, years.size)
  claim every change in result {
    any year in years { settles(change, year) }
  }

  // Every year that changed is listed, and no other is.
  claim every at, year in years {
    corrected[at] == year.filed or result.any(change => change.year == year.year)
  }

  claim every change in result {
    any at, year in years {
      corrected[at] != year.filed and identical(change, settle(year, corrected[at]))
    }
  }

  var changes = List<Change>()
  for at, year in years {
    invariant every change in changes { change.year < years[0].year + at }
    invariant changes.sum(change => change.balance.units) == cents_due(years, corrected, at)

    if corrected[at] != year.filed { changes.push(settle(year, corrected[at])) }
  }

  changes
}

// This is the only place where it matters that a year is closed, so its carryovers flow as usual.
fn settle(year: TaxYear, corrected: Return) -> Change {
  claim result.year == year.year
  claim identical(result.filed, year.filed) and identical(result.corrected, corrected)
  claim if not year.closed_to_refunds { result.balance == corrected.tax - year.filed.tax }

  // All that was ever paid comes to the right tax, plus what can't be refunded.
  claim year.filed.tax + year.barred_refund + result.balance == corrected.tax + result.barred_refund

  // Nobody is billed for a year that they've overpaid.
  claim result.barred_refund == 0 or result.balance == 0

  underpaid = corrected.tax - year.filed.tax - year.barred_refund
  balance = if year.closed_to_refunds { max(underpaid, 0) } else { underpaid }
  Change {
    year: year.year,
    filed: year.filed,
    corrected,
    balance,
    barred_refund: balance - underpaid,
  }
}

// The sum can't overflow, since there are only so many years and no balance exceeds a figure.
pub fn net_balance(changes: [Change]) -> Money {
  proved require changes.size <= max_year
  proved require every change in changes { -max_figure <= change.balance <= max_figure }
  claim never panics
  claim result == changes.sum(change => change.balance)

  changes.sum(change => change.balance)
}
