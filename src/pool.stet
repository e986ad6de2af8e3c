// Amounts that compete for the same room in each year, queued oldest first. The losses are drawn
// from a pool year by year. The credits are queued by one too, and credits.stet then places them.
import ./carryover { Carryover, Kind, Window }
import ./units { Amount, Money, NonNegative, Year }

// An amount before any year has used it.
pub data Entry { kind: Kind, origin: Year, window: Window, amount: NonNegative }

pub type Pool { pub readonly carryovers: List<Carryover>, pub readonly next_year: Int }
  claim is_oldest_first(@carryovers)
  claim is_used_in_order(@carryovers)
  claim every each in @carryovers { is_up_to_date(each, @next_year) }

pub spec fn is_oldest_first(queue: [Carryover]) -> Bool {
  every j in 0..queue.size {
    every i in 0..j { queue[i].origin <= queue[j].origin }
  }
}

// The older amount goes first. Of two from one year, it's the one that expires sooner, and then the
// first by name.
pub spec fn goes_before(a: Entry, b: Entry) -> Bool {
  a_last = a.window.last else Int.max_value()
  b_last = b.window.last else Int.max_value()
  if a.origin != b.origin { return a.origin < b.origin }
  if a_last != b_last { return a_last < b_last }
  is_named_before(a.kind, b.kind)
}

spec fn is_named_before(a: Kind, b: Kind) -> Bool {
  :credit(second) = b else return false
  if a is :credit(first) { first < second } else { true }
}

pub spec fn is_queued(entries: [Entry]) -> Bool {
  every j in 0..entries.size {
    every i in 0..j { goes_before(entries[i], entries[j]) }
  }
}

// Each year's loss comes first, and then its credits in order of name.
pub spec fn is_by_name(entries: [Entry]) -> Bool {
  every j in 0..entries.size {
    every i in 0..j {
      entries[i].origin != entries[j].origin or is_named_before(entries[i].kind, entries[j].kind)
    }
  }
}

pub spec fn is_used_in_order(queue: [Carryover]) -> Bool {
  every j in 0..queue.size {
    every i in 0..j { waits_for(queue[j], queue[i]) }
  }
}

// Whenever `later` was used in a year that could use `earlier`, nothing was left of `earlier`.
pub spec fn waits_for(later: Carryover, earlier: Carryover) -> Bool {
  every use in later.uses {
    if earlier.window.covers(use.year) { earlier.is_used_up_by(use.year) }
  }
}

// Nothing that `year` could use was left after it.
pub spec fn is_drained(queue: [Carryover], year: Int) -> Bool {
  every each in queue {
    if each.window.covers(year) { each.is_used_up_by(year) }
  }
}

// As `next_year` begins, nothing is still available past its expiry, and nothing has expired early.
pub spec fn is_up_to_date(amount: Carryover, next_year: Int) -> Bool {
  (if amount.window.ends_before(next_year) { amount.available == 0 } else { amount.expired == 0 })
    and every use in amount.uses { use.year < next_year }
}

// The amounts as they were before any year used them.
pub spec fn entries_of(queue: [Carryover]) -> [Entry] {
  queue.map(each => Entry {
    kind: each.kind,
    origin: each.origin,
    window: each.window,
    amount: each.original,
  })
}

pub spec fn cents_used(queue: [Carryover], year: Int) -> Int {
  queue.sum(each => each.cents_used_in(year))
}

pub spec fn Pool.cents_used_in(self, year: Int) -> Int { cents_used(@carryovers, year) }

// All that `year` could use, had it the room.
pub spec fn cents_usable(queue: [Carryover], year: Int) -> Int {
  queue.sum(each => each.cents_usable_in(year))
}

pub proof fn draining_uses_all(queue: [Carryover], year: Int) {
  claim if is_drained(queue, year) { cents_used(queue, year) == cents_usable(queue, year) }
}

// The years before `year` used as much as they had, out of as much, and what they used up is still
// used up.
pub spec fn keeps_the_past(before: [Carryover], after: [Carryover], year: Int) -> Bool {
  every earlier: Int {
    if earlier < year {
      cents_used(after, earlier) == cents_used(before, earlier)
        and cents_usable(after, earlier) == cents_usable(before, earlier)
        and (not is_drained(before, earlier) or is_drained(after, earlier))
    }
  }
}

// `entries` holds the amounts of every year, including later ones, since those may be carried back.
// Of two amounts from the same year, the one that expires sooner goes first.
pub fn Pool.new(entries: [Entry], first_year: Year) -> Pool {
  claim result.next_year == first_year
  claim is_permutation(entries_of(result.carryovers), entries)
  claim if is_by_name(entries) { is_queued(entries_of(result.carryovers)) }
  claim every year: Int { result.cents_used_in(year) == 0 }
  claim every each in result.carryovers { each.is_unused() }

  queue = entries.sorted_by(entry => (entry.origin, entry.window.last else Int.max_value()))
  Pool { carryovers: queue.map(entry => start(entry, first_year)), next_year: first_year }
}

fn start(entry: Entry, first_year: Year) -> Carryover {
  var amount = Carryover(entry.kind, entry.origin, entry.window, entry.amount)
  amount.expire_before(first_year)
  amount
}

// How much of `room` the next year could fill.
pub fn Pool.usable(self, room: Amount) -> Amount {
  claim result.units == min(room.units, cents_usable(@carryovers, @next_year))

  var unfilled = room
  for at, each in @carryovers {
    invariant unfilled.units == max(room.units - cents_usable(@carryovers[..at], @next_year), 0)

    if each.window.covers(@next_year) { unfilled -= min(unfilled, each.available) }
    if unfilled == 0 { break }
  }

  room - unfilled
}

// Lets the next year use up to `room`, oldest amounts first, and returns how much it used.
pub fn Pool.draw(edit self, year: Year, room: NonNegative) -> NonNegative {
  require year == @next_year
  claim @next_year == year + 1
  claim result <= room
  claim identical(entries_of(@carryovers), entries_of(old @carryovers))
  claim keeps_the_past(old @carryovers, @carryovers, year)

  // What the year gets is what the amounts gave up.
  claim result.units == @cents_used_in(year)
  claim every other: Int {
    other == year or @cents_used_in(other) == (old self).cents_used_in(other)
  }

  // Room is left over only if there was nothing more to use.
  claim result == room or is_drained(@carryovers, year)
  claim cents_usable(@carryovers, year) == cents_usable(old @carryovers, year)

  var left = room
  for at in 0..@carryovers.size {
    // While there's room, every older amount that this year can use has been used up.
    invariant left == 0 or is_drained(@carryovers[..at], year)

    // No amount has a use in a later year, so drawing on this one keeps the order of use.
    invariant every each in @carryovers {
      every use in each.uses { use.year <= year }
    }

    // Together, those keep the rule itself.
    invariant is_used_in_order(@carryovers)

    left -= @carryovers[at].pass_through(year, left)
  }

  @next_year += 1
  room - left
}
