// All that's known of one taxpayer: the filed returns, and the law that they were filed under.

pub module

import json { Json }
import ./carry_rules { CarryRules }
import ./tax_year { Credits, TaxYear }
import ./units { Amount, Year }

pub data History {
  rules: CarryRules = CarryRules {},
  brought_forward: EarlierYears = [],
  // Says that the years before the first one can't use any carryback.
  skip_earlier_years: Bool = false,
  years: Years,
}
  where every each in brought_forward { each.origin < years[0].year },
    "brought_forward must come from before the first year"

History is Json { is_saved = true }

// A gap would hide a year that might use some of what's carried across it.
pub type Years = List<TaxYear>
  where it.size > 0 and every at, each in it { each.year == it[0].year + at },
    "must be one or more years, in order and with no gap"

pub type EarlierYears = List<BroughtForward>
  where every at in 1..it.size { it[at - 1].origin < it[at].origin },
    "must be oldest first, with each origin once"

// What was left, as the first year began, of the loss and credits of an earlier one.
pub data BroughtForward { origin: Year, loss: Amount = 0, credits: Credits = Map() }

internal fn History.first_year(self) -> Year { @years[0].year }
