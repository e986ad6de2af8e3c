// What follows from the turns in which credits are used.
import ./carryover { Carryover }
import ./queue { cents_used, entries_of, is_oldest_first }
import ./turns {
  Cap, carries_only_unused, cents_offered, cents_wanted, has_had_turns, have_same_uses, is_turn,
  is_used_within, offer_of, own_year_takes_its_fill, spares_none_ahead, takes,
}
import ./units { Year, max_year }

pub proof fn taking_adds_up(
  before: [Carryover],
  after: [Carryover],
  year: Int,
  latest: Int,
  cents: Int,
  count: Int,
) {
  require takes(before, after, year, latest, cents), cents >= 0, 0 <= count <= before.size
  claim cents_used(after[..count], year)
    == cents_used(before[..count], year) + min(cents, cents_offered(before[..count], year, latest))
  claim every other: Int {
    other == year or cents_used(after[..count], other) == cents_used(before[..count], other)
  }

  claim every other: Int {
    cents_offered(after[..count], other, latest) <= cents_offered(before[..count], other, latest)
  }

  decreases count

  if count > 0 {
    taking_adds_up(before, after, year, latest, cents, count - 1)
  }
}

// What's left of a credit has two parts, available and expired, and each fits in an Int.
pub proof fn offers_are_bounded(queue: [Carryover]) {
  claim every year: Int, latest: Int {
    cents_offered(queue, year, latest) <= queue.size * 2 * Int.max_value()
  }

  decreases queue.size

  if queue.size > 0 { offers_are_bounded(queue[..queue.size - 1]) }
}

// The credits from `start` to `end` are the ones that are first offered in `year`.
pub proof fn offers_grow_by_year(
  queue: [Carryover],
  start: Int,
  end: Int,
  first: Year,
  year: Year,
) {
  require 0 <= start <= end <= queue.size
  require every at, each in queue {
    (at < start) == (year != first and each.origin < year) and (at < end) == (each.origin <= year)
  }

  claim every other: Int {
    cents_offered(queue, other, year)
      == cents_offered(queue[start..end], other, year)
        + if year == first { 0 } else { cents_offered(queue, other, year - 1) }
  }

  decreases queue.size

  if queue.size > 0 {
    last = queue.size - 1
    offers_grow_by_year(queue[..last], min(start, last), min(end, last), first, year)
  }
}

pub proof fn same_uses_add_up_alike(a: [Carryover], b: [Carryover], year: Int, latest: Int) {
  require have_same_uses(a, b)
  claim cents_used(a, year) == cents_used(b, year)
  claim cents_offered(a, year, latest) == cents_offered(b, year, latest)
}

// A turn that takes nothing can be passed over.
pub proof fn idle_turns_pass(
  queue: List<Carryover>,
  caps: [Cap],
  first: Year,
  latest: Int,
  next: Int,
) {
  require first <= next <= latest < first + caps.size <= max_year + 1
  require has_had_turns(queue, caps, first, latest, first)
  require every at in 0..next - first { cents_wanted(queue, caps[at], first + at, latest) == 0 }
  claim has_had_turns(queue, caps, first, latest, next)
  decreases next - first

  if next > first { idle_turns_pass(queue, caps, first, latest, next - 1) }
}

proof fn takes_alike(
  a_before: [Carryover],
  a: [Carryover],
  b_before: [Carryover],
  b: [Carryover],
  cap: Cap,
  year: Int,
  latest: Int,
) {
  require have_same_uses(a_before, b_before)
  require is_turn(a_before, a, cap, year, latest), is_turn(b_before, b, cap, year, latest)
  claim have_same_uses(a, b)

  same_uses_add_up_alike(a_before, b_before, year, latest)
  prove every at in 0..a.size { a[at].gives(b[at], 0, 0) } by {
    same_uses_add_up_alike(a_before[..at], b_before[..at], year, latest)
  }
}

pub proof fn taking_keeps_entries(
  before: [Carryover],
  after: [Carryover],
  year: Int,
  latest: Int,
  cents: Int,
) {
  require takes(before, after, year, latest, cents)
  claim identical(entries_of(before), entries_of(after))
}

// The turns leave no freedom.
pub proof fn turns_go_one_way(
  a: [Carryover],
  b: [Carryover],
  caps: [Cap],
  first: Year,
  latest: Int,
  next: Int,
) {
  require identical(entries_of(a), entries_of(b))
  require has_had_turns(a, caps, first, latest, next), has_had_turns(b, caps, first, latest, next)
  claim have_same_uses(a, b)
  decreases (latest - first + 1, next - first)

  if latest >= first {
    year = if next == first { latest } else { next - 1 }
    was_latest = if next == first { latest - 1 } else { latest }
    was_next = if next == first { latest - 1 } else { next - 1 }
    cap = caps[year - first]
    prove every x: List<Carryover>, y: List<Carryover> {
      if has_had_turns(x, caps, first, was_latest, was_next)
          and has_had_turns(y, caps, first, was_latest, was_next)
          and is_turn(x, a, cap, year, latest)
          and is_turn(y, b, cap, year, latest) {
        have_same_uses(a, b)
      }
    } by {
      taking_keeps_entries(x, a, year, latest, cents_wanted(x, cap, year, latest))
      turns_go_one_way(x, y, caps, first, was_latest, was_next)
      takes_alike(x, a, y, b, cap, year, latest)
    }
  }
}

// Expiry changes no use.
pub proof fn same_uses_had_same_turns(
  a: [Carryover],
  b: [Carryover],
  caps: [Cap],
  first: Year,
  latest: Int,
) {
  require first <= latest, has_had_turns(a, caps, first, latest, latest), have_same_uses(a, b)
  claim has_had_turns(b, caps, first, latest, latest)

  year = if latest == first { latest } else { latest - 1 }
  prove every x: List<Carryover> {
    if is_turn(x, a, caps[year - first], year, latest) {
      is_turn(x, b, caps[year - first], year, latest)
    }
  }
}

spec fn are_usable_when_earned(queue: [Carryover]) -> Bool {
  every each in queue { each.window.covers(each.origin) }
}

pub spec fn caps_are_rounded(caps: [Cap]) -> Bool {
  every cap in caps { not cap.whole_dollars or cap.most % 100 == 0 }
}

proof fn taking_spares_none(
  before: [Carryover],
  after: [Carryover],
  year: Int,
  latest: Int,
  cents: Int,
) {
  require takes(before, after, year, latest, cents),
    is_oldest_first(before),
    spares_none_ahead(before)
  claim spares_none_ahead(after)

  prove every j in 0..before.size {
    every i in 0..j {
      cents_offered(before[..i], year, latest) + offer_of(before[i], year, latest)
        <= cents_offered(before[..j], year, latest)
    }
  }
}

proof fn own_turn_comes_first(
  before: [Carryover],
  after: [Carryover],
  cap: Cap,
  year: Int,
  at: Int,
) {
  require is_turn(before, after, cap, year, year), 0 <= at < before.size
  require not cap.whole_dollars or cap.most % 100 == 0
  require every each in before { each.cents_used_in(year) == 0 }
  require before[at].origin == year, before[at].window.covers(year), before[at].is_unused()
  claim own_year_takes_its_fill(after, at, cap)

  prove cents_used(before, year) == 0 and cents_used(before[..at + 1], year) == 0

  taking_adds_up(before, after, year, year, cents_wanted(before, cap, year, year), at + 1)
}

proof fn own_year_keeps_its_use(
  before: [Carryover],
  after: [Carryover],
  year: Int,
  latest: Int,
  cents: Int,
  at: Int,
  cap: Cap,
) {
  require takes(before, after, year, latest, cents),
    cents >= 0,
    own_year_takes_its_fill(before, at, cap)
  claim own_year_takes_its_fill(after, at, cap)

  taking_adds_up(before, after, year, latest, cents, at + 1)
}

// Only the years up to `latest` have used anything, none has passed over an older credit, and each
// credit went to its own year first.
spec fn obeys_order_of_use(queue: [Carryover], caps: [Cap], first: Year, latest: Int) -> Bool {
  is_used_within(queue, first, latest)
    and spares_none_ahead(queue)
    and carries_only_unused(queue, caps, first, latest)
}

proof fn one_turn_keeps_order_of_use(
  before: [Carryover],
  after: [Carryover],
  caps: [Cap],
  first: Year,
  was_latest: Int,
  year: Int,
  latest: Int,
) {
  require first <= year <= latest < first + caps.size <= max_year + 1, caps_are_rounded(caps)
  require is_oldest_first(before), are_usable_when_earned(before)
  require was_latest == if year == latest { latest - 1 } else { latest }
  require is_turn(before, after, caps[year - first], year, latest)
  require obeys_order_of_use(before, caps, first, was_latest)
  claim obeys_order_of_use(after, caps, first, latest)

  cents = cents_wanted(before, caps[year - first], year, latest)
  taking_spares_none(before, after, year, latest, cents)
  prove every at in 0..before.size {
    if first <= before[at].origin <= latest {
      own_year_takes_its_fill(after, at, caps[before[at].origin - first])
    }
  } by {
    if before[at].origin <= was_latest {
      own_year_keeps_its_use(
        before,
        after,
        year,
        latest,
        cents,
        at,
        caps[before[at].origin - first],
      )
    } else {
      own_turn_comes_first(before, after, caps[year - first], year, at)
    }
  }
}

pub proof fn placing_gives_order_of_use(
  queue: [Carryover],
  caps: [Cap],
  first: Year,
  latest: Int,
  next: Int,
) {
  require has_had_turns(queue, caps, first, latest, next), caps_are_rounded(caps)
  require is_oldest_first(queue), are_usable_when_earned(queue)
  claim obeys_order_of_use(queue, caps, first, latest)
  decreases (latest - first + 1, next - first)

  if latest >= first {
    year = if next == first { latest } else { next - 1 }
    was_latest = if next == first { latest - 1 } else { latest }
    was_next = if next == first { latest - 1 } else { next - 1 }
    prove every x: List<Carryover> {
      if has_had_turns(x, caps, first, was_latest, was_next)
          and is_turn(x, queue, caps[year - first], year, latest) {
        obeys_order_of_use(queue, caps, first, latest)
      }
    } by {
      placing_gives_order_of_use(x, caps, first, was_latest, was_next)
      one_turn_keeps_order_of_use(x, queue, caps, first, was_latest, year, latest)
    }
  }
}

pub proof fn uses_are_within(queue: [Carryover], first: Year, latest: Int) {
  require is_used_within(queue, first, latest)
  claim every year: Int { year >= first or cents_used(queue, year) == 0 }
  claim every each in queue {
    every use in each.uses { use.year <= latest }
  }

  prove every each in queue {
    every use in each.uses { each.cents_used_in(use.year) > 0 }
  }
}
