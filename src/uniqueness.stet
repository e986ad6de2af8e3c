// Proves that the promises leave no freedom: the same facts can only be worked out in one way.
import ./carry_rules { CarryRules }
import ./carryover { Carryover, Kind, Window }
import ./history { History }
import ./lemmas { only_facts_arise }
import ./loss_pool { cents_usable, is_drained, is_used_in_order }
import ./promises {
  are_alike, are_credits_carried, are_equal, are_losses_carried, caps_on_credits, credits_in,
  have_same_facts, is_unused_before, is_worked_out, lists_each_once, losses_in, times_listed,
}
import ./queue { Entry, cents_used, entries_of, is_by_priority }
import ./tax_year { Return, Room }
import ./turn_lemmas { turns_go_one_way }
import ./turns { Cap }
import ./units { Year, max_year }

proof fn use_in_a_year(amount: Carryover, year: Int) {
  claim amount.cents_used_before(year + 1)
    == amount.cents_used_before(year) + amount.cents_used_in(year)
  claim amount.cents_used_before(year + 1) <= amount.original.units
  claim if amount.is_used_up_by(year) {
    amount.cents_used_before(year + 1) == amount.original.units
  }

  claim amount.cents_used_in(year) >= 0
  claim (amount.cents_used_in(year) > 0) == any use in amount.uses { use.year == year }
}

// The year used as much of `room` as it could, in the queue's order.
spec fn fills(queue: [Carryover], year: Int, room: Int) -> Bool {
  is_used_in_order(queue)
    and cents_used(queue, year) <= room
    and (cents_used(queue, year) == room or is_drained(queue, year))
}

spec fn agree_before(a: [Carryover], b: [Carryover], year: Int) -> Bool {
  a.size == b.size and every at in 0..a.size {
    a[at].cents_used_before(year) == b[at].cents_used_before(year)
  }
}

// If `a` used more of one amount, `b` left some of it, and so filled its room without touching any
// later amount. But `a` used up every earlier one too, so it would have used more than the room.
proof fn uses_no_more(a: [Carryover], b: [Carryover], year: Int, room: Int, at: Int) {
  require identical(entries_of(a), entries_of(b)), agree_before(a, b, year), 0 <= at < a.size
  require fills(a, year, room), fills(b, year, room)
  claim a[at].cents_used_in(year) <= b[at].cents_used_in(year)

  if a[at].cents_used_in(year) > b[at].cents_used_in(year) {
    use_in_a_year(a[at], year)
    use_in_a_year(b[at], year)
    prove b[at].window.covers(year) and not b[at].is_used_up_by(year)
    prove every other in 0..a.size {
      a[other].cents_used_in(year) >= b[other].cents_used_in(year)
    } by {
      use_in_a_year(a[other], year)
      use_in_a_year(b[other], year)
    }
  }
}

proof fn nothing_is_used_before(queue: [Carryover], first_year: Int, at: Int) {
  require is_unused_before(queue, first_year), 0 <= at < queue.size
  claim every use in queue[at].uses { use.year >= first_year }
  claim queue[at].cents_used_before(first_year) == 0

  prove every use in queue[at].uses { use.year >= first_year } by {
    prove cents_used(queue, use.year) > 0
  }
}

// `rooms` has one for each year, starting at `first_year`.
spec fn fills_each_year(queue: [Carryover], first_year: Int, rooms: [Room]) -> Bool {
  is_unused_before(queue, first_year)
    and is_used_in_order(queue)
    and every at, room in rooms { room.is_filled(queue, first_year + at) }
}

proof fn agree_each_year(a: [Carryover], b: [Carryover], first_year: Year, rooms: [Room]) {
  require identical(entries_of(a), entries_of(b)), rooms.size <= max_year
  require fills_each_year(a, first_year, rooms), fills_each_year(b, first_year, rooms)
  claim agree_before(a, b, first_year + rooms.size)
  claim every year in first_year..first_year + rooms.size {
    every at in 0..a.size { a[at].cents_used_in(year) == b[at].cents_used_in(year) }
  }

  if rooms.last() is some(room) {
    year = first_year + rooms.size - 1
    agree_each_year(a, b, first_year, rooms[..rooms.size - 1])

    // In whole dollars, both had as much to use, and so round to the same line.
    prove cents_usable(a, year) == cents_usable(b, year)
    most = if room.whole_dollars { cents_used(a, year) } else { room.limit }
    prove fills(a, year, most) and fills(b, year, most)
    prove every at in 0..a.size {
      a[at].cents_used_in(year) == b[at].cents_used_in(year)
        and a[at].cents_used_before(year + 1) == b[at].cents_used_before(year + 1)
    } by {
      // Neither uses more than the other.
      uses_no_more(a, b, year, most, at)
      uses_no_more(b, a, year, most, at)
      use_in_a_year(a[at], year)
    }
  } else {
    prove every at in 0..a.size {
      a[at].cents_used_before(first_year) == b[at].cents_used_before(first_year)
    } by {
      nothing_is_used_before(a, first_year, at)
      nothing_is_used_before(b, first_year, at)
    }
  }
}

// Each year's room settles all that becomes of the losses.
proof fn losses_are_alike(history: History, a: [Carryover], b: [Carryover], rooms: [Room]) {
  require identical(entries_of(a), entries_of(b)), rooms.size == history.years.size
  require are_losses_carried(history, a), fills_each_year(a, history.years[0].year, rooms)
  require are_losses_carried(history, b), fills_each_year(b, history.years[0].year, rooms)
  claim are_alike(a, b)
  claim every year: Int { cents_used(a, year) == cents_used(b, year) }

  first_year = history.years[0].year
  agree_each_year(a, b, first_year, rooms)
  prove every at in 0..a.size {
    every year: Int { a[at].cents_used_in(year) == b[at].cents_used_in(year) }
  } by {
    // Outside the history's years, neither uses anything.
    nothing_is_used_before(a, first_year, at)
  }
}

proof fn credits_are_alike(a: [Carryover], b: [Carryover], caps: [Cap], first: Year) {
  require identical(entries_of(a), entries_of(b))
  require are_credits_carried(a, caps, first), are_credits_carried(b, caps, first)
  claim are_alike(a, b)
  claim every year: Int { cents_used(a, year) == cents_used(b, year) }

  last = first + caps.size - 1
  turns_go_one_way(a, b, caps, first, last, last)
}

proof fn one_window(rules: CarryRules, kind: Kind, origin: Int, a: Window, b: Window) {
  require rules.gives(kind, origin, a), rules.gives(kind, origin, b)
  claim identical(a, b)
}

proof fn is_listed_in_both(
  history: History,
  sheets: [Return],
  a: [Entry],
  b: [Entry],
  entry: Entry,
) {
  require lists_each_once(history, sheets, a), lists_each_once(history, sheets, b), a.has(entry)
  claim any other in b { identical(other, entry) }

  prove times_listed(b, entry.kind, entry.origin) > 0

  if b.first_where(each => each.kind == entry.kind and each.origin == entry.origin) is some(other) {
    one_window(history.rules, entry.kind, entry.origin, entry.window, other.window)
  }
}

proof fn entries_by_kind(queue: [Carryover]) {
  claim identical(
    entries_of(losses_in(queue)),
    entries_of(queue).filter(each => each.kind is :loss),
  )
  claim identical(
    entries_of(credits_in(queue)),
    entries_of(queue).filter(each => each.kind is :credit(_)),
  )
}

proof fn takes_same_entries(history: History, sheets: [Return], a: [Carryover], b: [Carryover]) {
  require lists_each_once(history, sheets, entries_of(a)),
    lists_each_once(history, sheets, entries_of(b))
  claim every entry in entries_of(losses_in(a)) {
    any other in entries_of(losses_in(b)) { identical(other, entry) }
  }

  claim every entry in entries_of(credits_in(a)) {
    any other in entries_of(credits_in(b)) { identical(other, entry) }
  }

  entries_by_kind(a)
  entries_by_kind(b)
  prove every entry in entries_of(a) {
    any other in entries_of(b) { identical(other, entry) }
  } by {
    is_listed_in_both(history, sheets, entries_of(a), entries_of(b), entry)
  }
}

proof fn one_order(a: [Entry], b: [Entry]) {
  require is_by_priority(a), is_by_priority(b)
  require every entry in a {
    any other in b { identical(other, entry) }
  }

  require every entry in b {
    any other in a { identical(other, entry) }
  }

  claim identical(a, b)
}

// The facts settle every line of every return, and all that becomes of each amount.
pub proof fn is_the_only_answer(
  history: History,
  a_sheets: [Return],
  a: [Carryover],
  b_sheets: [Return],
  b: [Carryover],
) {
  require have_same_facts(a_sheets, b_sheets)
  require is_worked_out(history, a_sheets, a), is_worked_out(history, b_sheets, b)
  claim are_equal(a_sheets, b_sheets)
  claim are_alike(losses_in(a), losses_in(b)) and are_alike(credits_in(a), credits_in(b))

  only_facts_arise(history, a_sheets, b_sheets)
  takes_same_entries(history, a_sheets, a, b)
  takes_same_entries(history, a_sheets, b, a)
  one_order(entries_of(losses_in(a)), entries_of(losses_in(b)))
  one_order(entries_of(credits_in(a)), entries_of(credits_in(b)))

  // The facts settle the room for losses, and the losses then settle the room for credits.
  positions = range_list(0, history.years.size)
  loss_rooms = positions.map(at => history.years[at].room_for_losses(a_sheets[at]))
  losses_are_alike(history, losses_in(a), losses_in(b), loss_rooms)
  prove every at in 0..a_sheets.size { a_sheets[at].loss_deduction == b_sheets[at].loss_deduction }
  caps = caps_on_credits(history, a_sheets)
  prove identical(caps, caps_on_credits(history, b_sheets))
  credits_are_alike(credits_in(a), credits_in(b), caps, history.years[0].year)
}
