// A correction to one year's facts.

pub module

import json { Json }
import ./tax_year { Credits, Return, cents_of_credit }
import ./units { Amount, SignedAmount, Year }

// Each figure replaces the filed one, and whatever is left out stays as it was filed.
pub data Amendment {
  year: Year,
  income: SignedAmount? = none,
  deductions: Amount? = none,
  credits_earned: Credits = Map(),
  // Also corrects every year whose filed lines don't follow from the filed facts and the rules.
  // Without this, such a history is refused.
  correct_miscalculations: Bool = false,
}

Amendment is Json

// Whether `sheet` has each figure that the amendment gives, and the filed one for all the others.
// It gains no line for a credit of zero, since the year would then be listed for nothing.
internal spec fn Amendment.is_applied(self, filed: Return, sheet: Return) -> Bool {
  sheet.income == (if @income is some(income) { income } else { filed.income })
    and sheet.deductions
      == (if @deductions is some(deductions) { deductions } else { filed.deductions })
    and every name: Text {
      source = if @credits_earned.has(name) { @credits_earned } else { filed.credits_earned }
      cents_of_credit(sheet.credits_earned, name) == cents_of_credit(source, name)
        and sheet.credits_earned.has(name)
          == (filed.credits_earned.has(name) or cents_of_credit(@credits_earned, name) > 0)
    }
}

// Returns `filed` with its facts corrected. The lines that follow from them aren't updated.
internal fn Amendment.apply_to(self, filed: Return) -> Return {
  claim @is_applied(filed, result)

  var credits_earned = filed.credits_earned
  for name, amount in @credits_earned {
    invariant every other: Text {
      is_done = @credits_earned.has(other) and not _rest.has(other)
      cents_of_credit(credits_earned, other)
        == if is_done {
          cents_of_credit(@credits_earned, other)
        } else {
          cents_of_credit(filed.credits_earned, other)
        }
    }

    invariant every other: Text {
      credits_earned.has(other)
        == (filed.credits_earned.has(other)
          or (not _rest.has(other) and cents_of_credit(@credits_earned, other) > 0))
    }

    // Zero of a credit that was never claimed is no change.
    if amount > 0 or credits_earned.has(name) { credits_earned[name] = amount }
  }

  Return {
    ..filed,
    income: @income else filed.income,
    deductions: @deductions else filed.deductions,
    credits_earned,
  }
}
