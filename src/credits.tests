import random
import ./loss_pool { LossPool }
import ./queue { Entry, line_up }

// A LossPool takes the years in order and never looks at an amount's kind, so it serves as a model.
test "credits that aren't carried back are used just as losses would be" (seed: u64) {
  var rng = random.new(seed)
  entries = List.filled_by(rng.below(12), at => {
    origin = 2018 + rng.below(8)
    life = rng.below(5)
    window = Window { first: origin, last: if life == 4 { none } else { origin + life } }
    Entry { kind: :credit("{at}"), origin, window, amount: Money.units(1 + rng.below(500)) }
  })

  allowances = List.filled_by(6, _ => if rng.below(2) == 0 {
    Allowance { most: Money(rng.below(6)), whole_dollars: true }
  } else {
    Allowance { most: Money.units(rng.below(600)), whole_dollars: false }
  })

  var pool = LossPool(entries, 2020)
  placement = place(line_up(entries, 2020), 2020, allowances)
  for at, allowance in allowances {
    usable = pool.usable(allowance.most)
    line = if allowance.whole_dollars { without_cents(usable) } else { usable }
    expect placement.used[at] == pool.draw(2020 + at, line)
  }

  expect placement.credits == pool.carryovers
}
