// A correction to one year's facts.
import json { Json }
import ./tax_year { Credits, Return }
import ./units { Amount, SignedAmount, Year }

// Each figure replaces the filed one, and whatever is left out stays as it was filed.
pub data Amendment {
  year: Year,
  income: SignedAmount? = none,
  deductions: Amount? = none,
  credits_earned: Credits = Map(),
  // Also corrects every year whose filed lines don't follow from the filed facts and the rules.
  // Without this, such a history is refused.
  correct_miscalculations: Bool = false,
}

Amendment is Json

// Returns `filed` with its facts corrected. The lines that follow from them aren't updated.
pub fn Amendment.apply_to(self, filed: Return) -> Return {
  var credits_earned = filed.credits_earned
  for name, amount in @credits_earned {
    // Zero of a credit that was never claimed is no change.
    if amount > 0 or credits_earned.has(name) { credits_earned[name] = amount }
  }

  Return {
    ..filed,
    income: @income else filed.income,
    deductions: @deductions else filed.deductions,
    credits_earned,
  }
}
