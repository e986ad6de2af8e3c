// The order in which credits are used. Only claims use these, and none of them is run. Start at
// `is_placed`.
import ./carryover { Carryover }
import ./queue { cents_used }
import ./units { Year, max_year }

// The most that a year may use of the credits, in cents.
pub spec data Cap { most: Int, whole_dollars: Bool }

// How much more the year takes of what it's offered.
pub spec fn Cap.wanted(self, used: Int, offered: Int) -> Int {
  usable = max(min(@most - used, offered), 0)
  if @whole_dollars { usable / 100 * 100 } else { usable }
}

// What's left of a credit for `year`, once the years up to `latest` have earned theirs.
pub spec fn offer_of(credit: Carryover, year: Int, latest: Int) -> Int {
  if credit.origin <= latest and credit.window.covers(year) { credit.cents_left() } else { 0 }
}

pub spec fn cents_offered(queue: [Carryover], year: Int, latest: Int) -> Int {
  claim result >= 0

  queue.sum(each => offer_of(each, year, latest))
}

pub spec fn cents_wanted(queue: [Carryover], cap: Cap, year: Int, latest: Int) -> Int {
  cap.wanted(cents_used(queue, year), cents_offered(queue, year, latest))
}

// Each credit gives `year` as much of `cents` as the ones ahead of it couldn't.
pub spec fn takes(
  before: [Carryover],
  after: [Carryover],
  year: Int,
  latest: Int,
  cents: Int,
) -> Bool {
  after.size == before.size and every at in 0..before.size {
    unmet = max(cents - cents_offered(before[..at], year, latest), 0)
    before[at].gives(after[at], year, min(unmet, offer_of(before[at], year, latest)))
  }
}

pub spec fn is_turn(
  before: [Carryover],
  after: [Carryover],
  cap: Cap,
  year: Int,
  latest: Int,
) -> Bool {
  takes(before, after, year, latest, cents_wanted(before, cap, year, latest))
}

// Each year has a turn at the credits carried forward to it and its own, and each earlier year then
// has one at what's left, earliest first. `queue` is as it stands when `latest` has had its own
// turn, and has gone back to the years before `next`. `caps` starts at the year `first`.
pub spec fn has_had_turns(
  queue: [Carryover],
  caps: [Cap],
  first: Year,
  latest: Int,
  next: Int,
) -> Bool {
  decreases (latest - first + 1, next - first)

  if latest < first {
    return every each in queue { each.is_unused() }
  }

  if not (first <= next <= latest < first + caps.size <= max_year + 1) { return false }
  if next == first {
    any before: List<Carryover> {
      has_had_turns(before, caps, first, latest - 1, latest - 1)
        and is_turn(before, queue, caps[latest - first], latest, latest)
    }
  } else {
    any before: List<Carryover> {
      has_had_turns(before, caps, first, latest, next - 1)
        and is_turn(before, queue, caps[next - 1 - first], next - 1, latest)
    }
  }
}

pub spec fn have_same_uses(a: [Carryover], b: [Carryover]) -> Bool {
  a.size == b.size and every at in 0..a.size { a[at].gives(b[at], 0, 0) }
}

// Each year of `caps` has had all of its turns.
pub spec fn is_placed(queue: [Carryover], caps: [Cap], first: Year) -> Bool {
  first + caps.size <= max_year + 1
    and has_had_turns(queue, caps, first, first + caps.size - 1, first + caps.size - 1)
}

// The rest say what those turns come to, without going by them.

// No year is over its cap or has cents that it mustn't, or could use any more of what's left.
pub spec fn fills_years(queue: [Carryover], caps: [Cap], first: Year) -> Bool {
  first + caps.size <= max_year + 1 and every at, cap in caps {
    used = cents_used(queue, first + at)
    used <= cap.most
      and (not cap.whole_dollars or used % 100 == 0)
      and cents_wanted(queue, cap, first + at, first + caps.size - 1) == 0
  }
}

// No year uses a credit while one ahead of it that the year could use has anything left.
pub spec fn spares_none_ahead(queue: [Carryover]) -> Bool {
  every j in 0..queue.size {
    every i in 0..j {
      every year: Int {
        if queue[j].cents_used_in(year) > 0 and queue[i].window.covers(year) {
          queue[i].cents_left() == 0
        }
      }
    }
  }
}

// The year that earned the credit at `at` uses all of it, but for the cents of a whole-dollar year,
// or else is filled by that credit and those ahead of it.
pub spec fn own_year_takes_its_fill(queue: [Carryover], at: Int, cap: Cap) -> Bool {
  credit = queue.get(at) else return false
  credit.original.units - credit.cents_used_in(credit.origin)
      < (if cap.whole_dollars { 100 } else { 1 })
    or cents_used(queue[..at + 1], credit.origin) >= cap.most
}

// Of each credit from the years up to `latest`, only what its own year couldn't use is carried.
pub spec fn carries_only_unused(queue: [Carryover], caps: [Cap], first: Year, latest: Int) -> Bool {
  every at, credit in queue {
    if first <= credit.origin <= latest and credit.origin - first < caps.size {
      own_year_takes_its_fill(queue, at, caps[credit.origin - first])
    }
  }
}

// Only the years from `first` to `latest` have used anything, and none has used a later credit.
pub spec fn is_used_within(queue: [Carryover], first: Year, latest: Int) -> Bool {
  every each in queue {
    (each.origin <= latest or each.is_unused())
      and every year: Int { first <= year <= latest or each.cents_used_in(year) == 0 }
  }
}
