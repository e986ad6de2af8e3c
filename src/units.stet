// The numbers that a return is made of.

pub module

pub type Money = Decimal(2)
pub type NonNegative = Money where it >= 0

// The largest round figure that can be added up over every Year and still fit in a Money.
pub const max_figure: Money = 9_000_000_000_000

// A figure that a user supplies.
pub type Amount = Money where 0 <= it <= max_figure

// The lower end is -max_figure. It's written out, or a JSON error wouldn't give the range.
pub type SignedAmount = Money where -9_000_000_000_000 <= it <= max_figure

// A fraction, so 21% is 0.21.
pub type Rate = Decimal(6) where 0 <= it <= 1

// The last year that has four digits. Since years start at 1, it's also the most that a history can
// have, and a run of `count` years from `first` has `first + count <= max_year + 1`.
internal const max_year = 9999

pub type Year = Int where 1 <= it <= max_year

// 50 cents go up.
internal fn nearest_dollar(amount: Amount) -> Amount {
  claim result.units % 100 == 0 and -0.50 < result - amount <= 0.50

  Money.units((amount.units + 50) / 100 * 100)
}

internal fn without_cents(amount: Amount) -> Amount {
  claim result.units % 100 == 0 and 0 <= amount - result < 1

  Money.units(amount.units / 100 * 100)
}
