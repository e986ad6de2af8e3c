// A year's tax brackets, and the tax that they give.

pub module

import ./units { Amount, Money, Rate, nearest_dollar }

// `rate` applies to the income above `over`, up to where the next bracket starts.
pub data Bracket { over: Amount, rate: Rate }

pub type Brackets = List<Bracket>
  where starts_at_zero_and_rises(it), "must start at 0, and each must start above the one before"

fn starts_at_zero_and_rises(brackets: [Bracket]) -> Bool {
  brackets.size > 0
    and brackets[0].over == 0
    and every at in 1..brackets.size { brackets[at - 1].over < brackets[at].over }
}

// A Rate counts in millionths.
const million = 1_000_000

// How many cents of the income fall in the bracket at `at`.
spec fn cents_in_bracket(cents: Int, brackets: [Bracket], at: Int) -> Int {
  bracket = brackets.get(at) else return 0
  top = if at + 1 < brackets.size { min(cents, brackets[at + 1].over.units) } else { cents }
  max(top - bracket.over.units, 0)
}

// The exact tax, in millionths of a cent, from the bracket at `from` and those above it.
spec fn exact_tax(cents: Int, brackets: [Bracket], from: Int) -> Int {
  decreases brackets.size - from

  if not (0 <= from < brackets.size) { return 0 }
  cents_in_bracket(cents, brackets, from) * brackets[from].rate.units
    + exact_tax(cents, brackets, from + 1)
}

// The tax on an income, to the nearest cent or dollar, with a half going up.
internal spec fn cents_of_tax(cents: Int, brackets: [Bracket], whole_dollars: Bool) -> Int {
  exact = exact_tax(cents, brackets, 0)
  if whole_dollars { return (exact + 50_000_000) / 100_000_000 * 100 }
  (exact + 500_000) / 1_000_000
}

// Adds up the brackets exactly, and then rounds once to the cent or dollar, with a half going up.
internal fn tax_on(income: Amount, brackets: Brackets, whole_dollars: Bool = false) -> Amount {
  claim result.units == cents_of_tax(income.units, brackets, whole_dollars)

  // Nobody is taxed more than they earned, once that's rounded in the same way.
  claim result <= if whole_dollars { nearest_dollar(income) } else { income }

  var untaxed = income.units, millionths: i128 = 0
  for at, bracket in reverse brackets {
    invariant untaxed
      == if at < brackets.size { min(income.units, brackets[at].over.units) } else { income.units }
    invariant millionths == exact_tax(income.units, brackets, at)
    invariant 0 <= millionths <= (income.units - untaxed) * million

    if untaxed > bracket.over.units {
      millionths += i128(untaxed - bracket.over.units) * bracket.rate.units
      untaxed = bracket.over.units
    }
  }

  // Dropping a fraction of a cent can't cross the 50 cents, though rounding it up could.
  if whole_dollars {
    return nearest_dollar(Money.units(Int(millionths / million)))
  }

  Money.units(Int((millionths + million / 2) / million))
}
