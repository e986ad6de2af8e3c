// The order in which amounts wait to be used. The losses have one queue, and the credits another.
import ./carryover { Carryover, Kind, Window }
import ./units { NonNegative, Year }

// An amount before any year has used it.
pub data Entry { kind: Kind, origin: Year, window: Window, amount: NonNegative }

// The amounts as they were before any year used them.
pub spec fn entries_of(queue: [Carryover]) -> [Entry] {
  queue.map(each => Entry {
    kind: each.kind,
    origin: each.origin,
    window: each.window,
    amount: each.original,
  })
}

pub spec fn is_oldest_first(queue: [Carryover]) -> Bool {
  every j in 0..queue.size {
    every i in 0..j { queue[i].origin <= queue[j].origin }
  }
}

// The older amount goes first. Of two from one year, it's the one that expires sooner, and then the
// first by name.
pub spec fn goes_before(a: Entry, b: Entry) -> Bool {
  a_last = a.window.last else Int.max_value()
  b_last = b.window.last else Int.max_value()
  if a.origin != b.origin { return a.origin < b.origin }
  if a_last != b_last { return a_last < b_last }
  is_named_before(a.kind, b.kind)
}

spec fn is_named_before(a: Kind, b: Kind) -> Bool {
  :credit(second) = b else return false
  if a is :credit(first) { first < second } else { true }
}

pub spec fn is_by_priority(entries: [Entry]) -> Bool {
  every j in 0..entries.size {
    every i in 0..j { goes_before(entries[i], entries[j]) }
  }
}

// Each year's loss comes first, and then its credits in order of name.
pub spec fn is_by_name(entries: [Entry]) -> Bool {
  every j in 0..entries.size {
    every i in 0..j {
      entries[i].origin != entries[j].origin or is_named_before(entries[i].kind, entries[j].kind)
    }
  }
}

// As `next_year` begins, nothing is still available past its expiry, and nothing has expired early.
pub spec fn is_up_to_date(amount: Carryover, next_year: Int) -> Bool {
  (if amount.window.ends_before(next_year) { amount.available == 0 } else { amount.expired == 0 })
    and every use in amount.uses { use.year < next_year }
}

pub spec fn cents_used(queue: [Carryover], year: Int) -> Int {
  queue.sum(each => each.cents_used_in(year))
}

// Returns the amounts as they stand when `first_year` begins, oldest first. Of two from the same
// year, the one that expires sooner goes first.
pub fn line_up(entries: [Entry], first_year: Year) -> List<Carryover> {
  claim is_permutation(entries_of(result), entries) and is_oldest_first(result)
  claim if is_by_name(entries) { is_by_priority(entries_of(result)) }
  claim every each in result {
    each.is_unused() and each.uses.is_empty() and is_up_to_date(each, first_year)
  }

  in_order = entries.sorted_by(entry => (entry.origin, entry.window.last else Int.max_value()))
  in_order.map(entry => start(entry, first_year))
}

fn start(entry: Entry, first_year: Year) -> Carryover {
  var amount = Carryover(entry.kind, entry.origin, entry.window, entry.amount)
  amount.expire_before(first_year)
  amount
}
