// The losses, which the years draw on in order, so that each goes to the earliest that can use it.
import ./carryover { Carryover }
import ./queue {
  Entry, cents_used, entries_of, is_by_name, is_by_priority, is_oldest_first, is_up_to_date,
  line_up,
}
import ./units { Amount, NonNegative, Year }

pub type LossPool { pub readonly carryovers: List<Carryover>, pub readonly next_year: Int }
  claim is_oldest_first(@carryovers)
  claim is_used_in_order(@carryovers)
  claim every each in @carryovers { is_up_to_date(each, @next_year) }

pub spec fn is_used_in_order(queue: [Carryover]) -> Bool {
  every j in 0..queue.size {
    every i in 0..j { waits_for(queue[j], queue[i]) }
  }
}

// Whenever `later` was used in a year that could use `earlier`, nothing was left of `earlier`.
pub spec fn waits_for(later: Carryover, earlier: Carryover) -> Bool {
  every use in later.uses {
    if earlier.window.covers(use.year) { earlier.is_used_up_by(use.year) }
  }
}

// Nothing that `year` could use was left after it.
pub spec fn is_drained(queue: [Carryover], year: Int) -> Bool {
  every each in queue {
    if each.window.covers(year) { each.is_used_up_by(year) }
  }
}

pub spec fn LossPool.cents_used_in(self, year: Int) -> Int { cents_used(@carryovers, year) }

// All that `year` could use, had it the room.
pub spec fn cents_usable(queue: [Carryover], year: Int) -> Int {
  queue.sum(each => each.cents_usable_in(year))
}

pub proof fn draining_uses_all(queue: [Carryover], year: Int) {
  claim if is_drained(queue, year) { cents_used(queue, year) == cents_usable(queue, year) }
}

// The years before `year` used as much as they had, out of as much, and what they used up is still
// used up.
pub spec fn keeps_the_past(before: [Carryover], after: [Carryover], year: Int) -> Bool {
  every earlier: Int {
    if earlier < year {
      cents_used(after, earlier) == cents_used(before, earlier)
        and cents_usable(after, earlier) == cents_usable(before, earlier)
        and (not is_drained(before, earlier) or is_drained(after, earlier))
    }
  }
}

// `entries` holds the losses of every year, including later ones, since those may be carried back.
pub fn LossPool.new(entries: [Entry], first_year: Year) -> LossPool {
  claim result.next_year == first_year
  claim is_permutation(entries_of(result.carryovers), entries)
  claim if is_by_name(entries) { is_by_priority(entries_of(result.carryovers)) }
  claim every year: Int { result.cents_used_in(year) == 0 }
  claim every each in result.carryovers { each.is_unused() }

  LossPool { carryovers: line_up(entries, first_year), next_year: first_year }
}

// How much of `room` the next year could fill.
pub fn LossPool.usable(self, room: Amount) -> Amount {
  claim result.units == min(room.units, cents_usable(@carryovers, @next_year))

  var unfilled = room
  for at, each in @carryovers {
    invariant unfilled.units == max(room.units - cents_usable(@carryovers[..at], @next_year), 0)

    if each.window.covers(@next_year) { unfilled -= min(unfilled, each.available) }
    if unfilled == 0 { break }
  }

  room - unfilled
}

// Lets the next year use up to `room`, oldest amounts first, and returns how much it used.
pub fn LossPool.draw(edit self, year: Year, room: NonNegative) -> NonNegative {
  require year == @next_year
  claim @next_year == year + 1
  claim result <= room
  claim identical(entries_of(@carryovers), entries_of(old @carryovers))
  claim keeps_the_past(old @carryovers, @carryovers, year)

  // What the year gets is what the amounts gave up.
  claim result.units == @cents_used_in(year)
  claim every other: Int {
    other == year or @cents_used_in(other) == (old self).cents_used_in(other)
  }

  // Room is left over only if there was nothing more to use.
  claim result == room or is_drained(@carryovers, year)
  claim cents_usable(@carryovers, year) == cents_usable(old @carryovers, year)

  var left = room
  for at in 0..@carryovers.size {
    // While there's room, every older amount that this year can use has been used up.
    invariant left == 0 or is_drained(@carryovers[..at], year)

    // No amount has a use in a later year, so drawing on this one keeps the order of use.
    invariant every each in @carryovers {
      every use in each.uses { use.year <= year }
    }

    // Together, those keep the rule itself.
    invariant is_used_in_order(@carryovers)

    left -= @carryovers[at].pass_through(year, left)
  }

  @next_year += 1
  room - left
}
