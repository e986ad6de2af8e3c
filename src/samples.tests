// Small histories for the tests of several modules.
import ./brackets { Bracket }
import ./carry_rules { CarryRules, Rule }
import ./history { History }
import ./ripple { Report }
import ./tax_year { Credits, Return, TaxYear }
import ./units { Amount }

pub fn solar(amount: Amount) -> Credits { Map.of_pairs([("solar", amount)]) }

// The years start at 2020, with a flat tax of 10%. A loss goes back two years and never expires,
// and the solar credit can be carried forward two years.
pub fn history_of(filed: [Return]) -> History {
  History {
    rules: CarryRules {
      losses: [Rule { carry_back: 2 }],
      credits: Map.of_pairs([("solar", [Rule { expires_after: 2 }])]),
    },
    skip_earlier_years: true,
    years: List.filled_by(filed.size, at => TaxYear {
      year: 2020 + at,
      brackets: [Bracket { over: 0, rate: 0.10 }],
      filed: filed[at],
    }),
  }
}

// The history once a report's corrected returns have been filed, ready for the next amendment.
pub fn after_filing(history: History, report: Report) -> History {
  years = history.years.map(year => {
    change = report.changes.first_where(each => each.year == year.year) else return year
    TaxYear { ..year, filed: change.corrected, barred_refund: change.barred_refund }
  })

  History { ..history, years }
}
