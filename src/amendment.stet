// Corrections to the facts of one year, or of several.

pub module

part amendment_json

import json { Json }
import ./tax_year { Credits, Return, cents_of_credit }
import ./units { Amount, SignedAmount, Year }

// Each figure replaces the filed one, and whatever is left out stays as it was filed.
pub data Correction {
  year: Year,
  income: SignedAmount? = none,
  deductions: Amount? = none,
  credits_earned: Credits = Map(),
}

Correction is Json

// They may come in any order.
pub type Corrections = List<Correction>
  where it.size > 0 and repeated_year(it) is none, "must be one or more, with each year once"

// All of its corrections are applied together, so each year is settled once.
pub data MultiYearAmendment {
  corrections: Corrections,
  // Also corrects every year whose filed lines don't follow from the filed facts and the rules.
  // Without this, such a history is refused.
  correct_miscalculations: Bool = false,
}

MultiYearAmendment is Json

// The short form of a MultiYearAmendment that has just one correction. It has that correction's
// fields as its own, so that a caller can write `Amendment { year: 2022, deductions: 4_000 }`.
pub data Amendment {
  year: Year,
  income: SignedAmount? = none,
  deductions: Amount? = none,
  credits_earned: Credits = Map(),
  correct_miscalculations: Bool = false,
}

Amendment is Json

fn Amendment.of(take correction: Correction, correct_miscalculations: Bool) -> Amendment {
  Correction { year, income, deductions, credits_earned } = take correction
  Amendment { year, income, deductions, credits_earned, correct_miscalculations }
}

fn Amendment.correction(self) -> Correction {
  Amendment { year, income, deductions, credits_earned, .. } = self
  Correction { year, income, deductions, credits_earned }
}

pub fn Amendment.to_multi_year(self) -> MultiYearAmendment {
  claim result.correct_miscalculations == @correct_miscalculations
  claim result.corrections is [only]
    and only.year == @year
    and only.income == @income
    and only.deductions == @deductions
    and identical(only.credits_earned, @credits_earned)

  MultiYearAmendment {
    corrections: [@correction()],
    correct_miscalculations: @correct_miscalculations,
  }
}

internal spec fn has_each_year_once(corrections: [Correction]) -> Bool {
  every j in 0..corrections.size {
    every i in 0..j { corrections[i].year != corrections[j].year }
  }
}

// The first year that's given a second time, if there is one.
internal fn repeated_year(corrections: [Correction]) -> Year? {
  claim (result is none) == has_each_year_once(corrections)

  for at, correction in corrections {
    if corrections[..at].any(earlier => earlier.year == correction.year) { return correction.year }
  }

  none
}

// Whether `sheet` has each figure that the correction gives, and the filed one for all the others.
// It gains no line for a credit of zero, since the year would then be listed for nothing.
internal spec fn Correction.is_applied(self, filed: Return, sheet: Return) -> Bool {
  sheet.income == (if @income is some(income) { income } else { filed.income })
    and sheet.deductions
      == (if @deductions is some(deductions) { deductions } else { filed.deductions })
    and every name: Text {
      source = if @credits_earned.has(name) { @credits_earned } else { filed.credits_earned }
      cents_of_credit(sheet.credits_earned, name) == cents_of_credit(source, name)
        and sheet.credits_earned.has(name)
          == (filed.credits_earned.has(name) or cents_of_credit(@credits_earned, name) > 0)
    }
}

// Returns `filed` with its facts corrected. The lines that follow from them aren't updated.
internal fn Correction.apply_to(self, filed: Return) -> Return {
  claim @is_applied(filed, result)

  var credits_earned = filed.credits_earned
  for name, amount in @credits_earned {
    invariant every other: Text {
      is_done = @credits_earned.has(other) and not _rest.has(other)
      cents_of_credit(credits_earned, other)
        == if is_done {
          cents_of_credit(@credits_earned, other)
        } else {
          cents_of_credit(filed.credits_earned, other)
        }
    }

    invariant every other: Text {
      credits_earned.has(other)
        == (filed.credits_earned.has(other)
          or (not _rest.has(other) and cents_of_credit(@credits_earned, other) > 0))
    }

    // Zero of a credit that was never claimed is no change.
    if amount > 0 or credits_earned.has(name) { credits_earned[name] = amount }
  }

  Return {
    ..filed,
    income: @income else filed.income,
    deductions: @deductions else filed.deductions,
    credits_earned,
  }
}
