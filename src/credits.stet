// Places the credits. Unlike a loss, a credit goes to its own year first, and only the rest is
// carried.
import ./carryover { Carryover, Window }
import ./queue { cents_used, entries_of, is_oldest_first, is_up_to_date }
import ./turn_lemmas
import ./turns {
  Cap, cents_offered, fills_years, has_had_turns, have_same_uses, is_placed, is_turn, takes,
}
import ./units { Amount, Money, NonNegative, Year, max_year, without_cents }

// The most that a year may use of the credits.
pub data Allowance { most: Amount, whole_dollars: Bool }

pub spec fn caps_of(allowances: [Allowance]) -> [Cap] {
  allowances.map(each => Cap { most: each.most.units, whole_dollars: each.whole_dollars })
}

// `used` and `offers` have an item for each year, starting at `first_year`.
pub data Placement {
  first_year: Year,
  credits: List<Carryover>,
  used: List<Amount>,
  // The cents that are left of the credits so far which each year can reach. Adding them up for
  // every turn would take time for each credit and each pair of years.
  offers: List<i128>,
}

pub spec fn Placement.adds_up(self, allowances: [Allowance]) -> Bool {
  @used.size == allowances.size and every at in 0..@used.size {
    @used[at].units == cents_used(@credits, @first_year + at)
      and @used[at] <= allowances[at].most
      and (not allowances[at].whole_dollars or @used[at].units % 100 == 0)
  }
}

spec fn are_offers(offers: [i128], credits: [Carryover], first_year: Int, latest: Int) -> Bool {
  first_year + offers.size <= max_year + 1 and every at in 0..offers.size {
    offers[at]
      == if latest < first_year { 0 } else { cents_offered(credits, first_year + at, latest) }
  }
}

// Nothing that a year could use has expired yet.
spec fn are_live(credits: [Carryover], first_year: Int) -> Bool {
  every each in credits { each.expired == 0 or each.window.ends_before(first_year) }
}

spec fn Placement.is_ready(self, allowances: [Allowance], latest: Int) -> Bool {
  @adds_up(allowances)
    and @offers.size == allowances.size
    and are_offers(@offers, @credits, @first_year, latest)
    and are_live(@credits, @first_year)
}

// The year at `at` can't use any more of the credits so far.
spec fn Placement.is_settled(self, allowances: [Allowance], at: Int) -> Bool {
  0 <= at < min(allowances.size, min(@used.size, @offers.size))
    and min(allowances[at].most.units - @used[at].units, @offers[at])
      < if allowances[at].whole_dollars { 100 } else { 1 }
}

// `queue` has the credits of every year, in the order in which a year takes them.
pub fn place(queue: List<Carryover>, first_year: Year, allowances: [Allowance]) -> Placement {
  proved require is_oldest_first(queue),
    allowances.size > 0,
    first_year + allowances.size <= max_year + 1
  proved require every each in queue { each.is_unused() and is_up_to_date(each, first_year) }
  claim never panics
  claim result.first_year == first_year and result.adds_up(allowances)
  claim identical(entries_of(result.credits), entries_of(queue))
  claim is_placed(result.credits, caps_of(allowances), first_year)
  claim fills_years(result.credits, caps_of(allowances), first_year)
  claim are_expired(result.credits, first_year + allowances.size)

  var placement = Placement {
    first_year,
    credits: queue,
    used: List.filled(allowances.size, 0),
    offers: List.filled(allowances.size, 0),
  }

  end = first_year + allowances.size
  for latest in first_year..end {
    // No earlier year can use any more of the credits so far, so only a new one's reach is visited.
    invariant every at in 0..latest - first_year { placement.is_settled(allowances, at) }

    placement.add_year(allowances, latest)
  }

  // Nothing expires sooner, since a whole-dollar year can add its leftover cents to a carryback.
  spec before = placement.credits
  expire_before(edit placement.credits, first_year, end)
  proof turn_lemmas.same_uses_had_same_turns(
    before,
    placement.credits,
    caps_of(allowances),
    first_year,
    end - 1,
  )
  prove every at in 0..allowances.size {
    cents_used(placement.credits, first_year + at) == cents_used(before, first_year + at)
      and cents_offered(placement.credits, first_year + at, end - 1) == placement.offers[at]
  }

  placement
}

pub spec fn are_expired(credits: [Carryover], year: Int) -> Bool {
  every each in credits {
    if each.window.ends_before(year) { each.available == 0 } else { each.expired == 0 }
  }
}

fn expire_before(edit credits: List<Carryover>, first_year: Year, year: Int) {
  proved require are_live(credits, first_year), first_year <= year
  claim never panics
  claim have_same_uses(old credits, credits) and are_expired(credits, year)
  claim identical(entries_of(credits), entries_of(old credits))

  for edit credit in credits { credit.expire_before(year) }
}

// The year `latest` uses what's carried forward and its own, and what's left then goes back.
fn Placement.add_year(edit self, allowances: [Allowance], latest: Year) {
  proved require @first_year <= latest < @first_year + allowances.size,
    @is_ready(allowances, latest - 1)
  proved require is_oldest_first(@credits)
  proved require has_had_turns(@credits, caps_of(allowances), @first_year, latest - 1, latest - 1)
  proved require every at in 0..latest - @first_year { @is_settled(allowances, at) }
  claim never panics
  claim @first_year == old @first_year and @is_ready(allowances, latest)
  claim identical(entries_of(@credits), entries_of(old @credits))
  claim has_had_turns(@credits, caps_of(allowances), @first_year, latest, latest)
  claim every at in 0..latest - @first_year + 1 { @is_settled(allowances, at) }

  spec caps = caps_of(allowances)
  reach = offer_credits_of(latest, @credits, @first_year, edit @offers)
  prove every at in 0..reach - @first_year { @is_settled(allowances, at) }
  @take_turn(allowances, latest, latest)

  proof turn_lemmas.idle_turns_pass(@credits, caps, @first_year, latest, reach)

  for earlier in reach..latest {
    // Each earlier year has its turn in order, as `has_had_turns` lays down.
    invariant has_had_turns(@credits, caps, @first_year, latest, earlier)
    invariant @is_settled(allowances, latest - @first_year)

    @take_turn(allowances, earlier, latest)
  }
}

// Adds a year's credits to the offers, and returns the earliest year that they reach. Those that
// are brought forward come with the first year's.
fn offer_credits_of(
  year: Year,
  credits: List<Carryover>,
  first_year: Year,
  edit offers: List<i128>,
) -> Year {
  proved require first_year <= year, are_live(credits, first_year), is_oldest_first(credits)
  proved require are_offers(offers, credits, first_year, year - 1)
  claim never panics
  claim offers.size == old offers.size and are_offers(offers, credits, first_year, year)
  claim first_year <= result <= year
  claim every at in 0..offers.size { first_year + at >= result or offers[at] == (old offers)[at] }

  start = if year == first_year { 0 } else { count_through(credits, year - 1) }
  end = count_through(credits, year)
  proof turn_lemmas.offers_are_bounded(credits)
  proof turn_lemmas.offers_grow_by_year(credits, start, end, first_year, year)
  arriving = credits[start..end]

  var reach = year
  for done, credit in arriving {
    invariant every at in 0..offers.size {
      offers[at] == (old offers)[at] + cents_offered(arriving[..done], first_year + at, year)
    }

    // This keeps each offer under `max_offer`. It began with at most two Ints for each credit, as
    // `offers_are_bounded` shows, and each credit that's done has added at most one more.
    invariant every at in 0..offers.size {
      0 <= offers[at] <= (2 * credits.size + done) * Int.max_value()
    }

    add_over_window(edit offers, first_year, credit.window, credit.available.units)
    reach = min(reach, max(credit.window.first, first_year))
  }

  reach
}

// How many of the credits are from `year` or earlier.
fn count_through(credits: [Carryover], year: Int) -> Int {
  proved require is_oldest_first(credits)
  claim 0 <= result <= credits.size
  claim every at, credit in credits { (at < result) == (credit.origin <= year) }

  credits.partition_point(credit => credit.origin <= year)
}

// Lets `year` use all that it still can of the credits up to `latest`.
fn Placement.take_turn(edit self, allowances: [Allowance], year: Year, latest: Year) {
  proved require @first_year <= year <= latest < @first_year + allowances.size,
    @is_ready(allowances, latest)
  claim never panics
  claim @first_year == old @first_year and @is_ready(allowances, latest)
  claim identical(entries_of(@credits), entries_of(old @credits))
  claim is_turn(old @credits, @credits, caps_of(allowances)[year - @first_year], year, latest)
  claim @is_settled(allowances, year - @first_year)
  claim every at in 0..allowances.size {
    if (old self).is_settled(allowances, at) { @is_settled(allowances, at) }
  }

  at = year - @first_year
  allowance = allowances[at]
  usable: Amount = Money.units(Int(min(i128((allowance.most - @used[at]).units), @offers[at])))
  wanted = if allowance.whole_dollars { without_cents(usable) } else { usable }
  spec before = @credits
  if wanted == 0 { return }

  draw(edit @credits, edit @offers, @first_year, year, latest, wanted)
  proof turn_lemmas.taking_adds_up(before, @credits, year, latest, wanted.units, before.size)
  @used[at] += wanted
}

// Takes `wanted` for `year` from the credits up to `latest`, oldest first.
fn draw(
  edit credits: List<Carryover>,
  edit offers: List<i128>,
  first_year: Year,
  year: Year,
  latest: Year,
  wanted: Amount,
) {
  proved require first_year <= year <= latest, are_live(credits, first_year)
  proved require are_offers(offers, credits, first_year, latest)
  claim never panics
  claim takes(old credits, credits, year, latest, wanted.units) and are_live(credits, first_year)
  claim offers.size == old offers.size and are_offers(offers, credits, first_year, latest)
  claim every at in 0..offers.size { offers[at] <= (old offers)[at] }
  claim if year - first_year < offers.size {
    offers[year - first_year] == max((old offers)[year - first_year] - wanted.units, 0)
  }

  spec before = credits
  var unmet: NonNegative = wanted
  for at in 0..credits.size {
    invariant unmet.units == max(wanted.units - cents_offered(before[..at], year, latest), 0)

    invariant every rest in at..credits.size { identical(credits[rest], before[rest]) }
    invariant are_live(credits, first_year) and are_offers(offers, credits, first_year, latest)
    invariant cents_offered(credits, year, latest)
      == cents_offered(before, year, latest) - wanted.units + unmet.units

    if unmet == 0 { break }

    if credits[at].available > 0
        and credits[at].origin <= latest
        and credits[at].window.covers(year) {
      amount = min(unmet, credits[at].available)
      credits[at].use_in(year, amount)

      add_over_window(edit offers, first_year, credits[at].window, -amount.units)
      unmet -= amount
    }
  }
}

// This only serves to prove that an offer can't overflow. No offer reaches it, since it's at most
// three Ints for each credit, and no list has more than 2^56 items. And it's under 2^123, so one
// more Int still fits in an i128.
spec fn max_offer() -> Int { (1 << 60) * Int.max_value() }

fn add_over_window(edit offers: List<i128>, first_year: Year, window: Window, cents: Int) {
  proved require first_year + offers.size <= max_year + 1
  proved require every offer in offers { 0 <= offer and (cents <= 0 or offer <= max_offer()) }

  claim never panics
  claim offers.size == old offers.size and every at in 0..offers.size {
    offers[at] == (old offers)[at] + if window.covers(first_year + at) { cents } else { 0 }
  }

  last_year = first_year + offers.size - 1
  start = max(window.first, first_year)
  for year in start..min(window.last else last_year, last_year) + 1 {
    offers[year - first_year] += cents
  }
}
