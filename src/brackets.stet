// A year's tax brackets, and the tax that they give.
import ./units { Amount, Money, Rate }

// `rate` applies to the income above `over`, up to where the next bracket starts.
pub data Bracket { over: Amount, rate: Rate }

pub type Brackets = List<Bracket>
  where starts_at_zero_and_rises(it), "must start at 0, and each must start above the one before"

fn starts_at_zero_and_rises(brackets: [Bracket]) -> Bool {
  brackets.size > 0
    and brackets[0].over == 0
    and every at in 1..brackets.size { brackets[at - 1].over < brackets[at].over }
}

// A Rate counts in millionths.
const million = 1_000_000

// Adds up the brackets exactly, and then rounds once, with half a cent going up.
pub fn tax_on(income: Amount, brackets: Brackets) -> Amount {
  // Nobody is taxed more than they earned.
  claim result <= income

  var untaxed = income.units, millionths: i128 = 0
  for bracket in reverse brackets {
    invariant 0 <= untaxed <= income.units
    invariant 0 <= millionths <= (income.units - untaxed) * million

    if untaxed > bracket.over.units {
      millionths += i128(untaxed - bracket.over.units) * bracket.rate.units
      untaxed = bracket.over.units
    }
  }

  Money.units(Int((millionths + million / 2) / million))
}
