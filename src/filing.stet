// Files a report's corrected returns, which gives the history that the next amendment starts from.

pub module

import ./history { History }
import ./promises { are_filed, is_filed }
import ./ripple { Change, Report }
import ./tax_year { TaxYear }
import ./units { Amount, Money, Year, max_figure }

// A report can give a larger barred refund than a history can hold.
pub data RefundTooLarge { year: Year, barred_refund: Money }

pub RefundTooLarge is Shown {
  fn text(self) -> Text {
    "{@year} would have a barred_refund of {@barred_refund}, "
      + "but a history can hold at most {max_figure}"
  }
}

// The history as it will stand once the listed returns are filed.
pub fn history_after(history: History, report: Report) -> History fails RefundTooLarge {
  require is_report_on(history, report.changes), "the report must be about this history"
  claim never panics
  claim if succeeds { is_filed(history, report.changes, result) }
  claim fails == report.changes.any(change => change.barred_refund > max_figure)
  claim if fails too_large {
    any change in report.changes {
      change.year == too_large.year and change.barred_refund > max_figure
    }
  }

  var years: List<TaxYear> = history.years
  for done, change in report.changes {
    invariant are_filed(history.years, report.changes[..done], years)

    barred_refund = Amount.of(change.barred_refund)
      else fail RefundTooLarge { year: change.year, barred_refund: change.barred_refund }

    at = change.year - history.first_year()
    years[at] = TaxYear { ..history.years[at], filed: change.corrected, barred_refund }
  }

  History { ..history, years }
}

// Filing another history's report, or the same one twice, would overwrite the wrong returns.
internal fn is_report_on(history: History, changes: [Change]) -> Bool {
  every at, change in changes {
    history.years.get(change.year - history.first_year()) is some(year)
      and year.filed == change.filed
      and (year.closed_to_refunds or change.barred_refund == 0)
      and (at == 0 or changes[at - 1].year < change.year)
  }
}
