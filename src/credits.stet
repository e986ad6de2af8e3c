// Places the credits. Unlike a loss, a credit goes to its own year first, and only the rest is
// carried.
import ./carryover { Carryover, Window }
import ./units { Amount, Money, NonNegative, Year, without_cents }

// The most that a year may use of the credits.
pub data Allowance { most: Amount, whole_dollars: Bool }

// The lists other than `credits` have an item for each year, starting at `first_year`.
pub type Placement {
  first_year: Year,
  allowances: List<Allowance>,
  pub readonly credits: List<Carryover>,
  pub readonly used: List<Amount>,
  // The cents that are left of the credits so far which each year can reach. Adding them up for
  // every turn would take time for each credit and each pair of years.
  offers: List<i128>,
}

// `queue` has the credits of every year, unused and in the order in which a year takes them.
pub fn place(take queue: List<Carryover>, first_year: Year, allowances: [Allowance]) -> Placement {
  var placement = Placement {
    first_year,
    allowances,
    credits: queue,
    used: List.filled(allowances.size, 0),
    offers: List.filled(allowances.size, 0),
  }

  end = first_year + allowances.size
  for latest in first_year..end {
    reach = placement.offer_credits_of(latest)
    placement.take_turn(latest, latest)
    for earlier in reach..latest { placement.take_turn(earlier, latest) }
  }

  // Nothing expires sooner, since a whole-dollar year can add its leftover cents to a carryback.
  for edit credit in placement.credits { credit.expire_before(end) }
  placement
}

// Adds a year's credits to the offers, and returns the earliest year that they reach. Those that
// are brought forward come with the first year's.
fn Placement.offer_credits_of(edit self, year: Year) -> Year {
  var reach = year
  for credit in @credits {
    if max(credit.origin, @first_year) == year {
      add_over_window(edit @offers, @first_year, credit.window, credit.available.units)
      reach = min(reach, max(credit.window.first, @first_year))
    }
  }

  reach
}

// Lets `year` use all that it still can of the credits up to `latest`, oldest first.
fn Placement.take_turn(edit self, year: Year, latest: Year) {
  at = year - @first_year
  allowance = @allowances[at]
  usable: Amount = Money.units(Int(min(i128((allowance.most - @used[at]).units), @offers[at])))
  var wanted: NonNegative = if allowance.whole_dollars { without_cents(usable) } else { usable }
  @used[at] += wanted

  for edit credit in @credits {
    if wanted == 0 { break }
    if credit.available > 0 and credit.origin <= latest and credit.window.covers(year) {
      amount = min(wanted, credit.available)
      credit.use_in(year, amount)
      add_over_window(edit @offers, @first_year, credit.window, -amount.units)
      wanted -= amount
    }
  }
}

fn add_over_window(edit offers: List<i128>, first_year: Year, window: Window, cents: Int) {
  last_year = first_year + offers.size - 1
  for year in max(window.first, first_year)..min(window.last else last_year, last_year) + 1 {
    offers[year - first_year] += cents
  }
}
