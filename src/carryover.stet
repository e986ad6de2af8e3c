// One year's loss, or one year's credit of one kind, and what has become of it.

pub module

import json { Json }
import ./units { Money, NonNegative, Year }

pub type Kind = loss | credit(Text)

pub Kind is Json

pub Kind is Shown {
  fn text(self) -> Text {
    match self {
      :loss => "loss"
      :credit(name) => "{name} credit"
    }
  }
}

// The years in which an amount may be used, including both ends. With no `last`, it never expires.
pub data Window { first: Int, last: Int? }

pub fn Window.covers(self, year: Int) -> Bool {
  claim result == (@first <= year and if @last is some(last) { year <= last } else { true })

  @first <= year and not @ends_before(year)
}

pub fn Window.ends_before(self, year: Int) -> Bool {
  claim result == if @last is some(last) { year > last } else { false }

  @last is some(last) and last < year
}

pub data Use { year: Year, amount: Money }

pub type Carryover {
  pub readonly kind: Kind,
  pub readonly origin: Year,
  pub readonly window: Window,
  pub readonly original: NonNegative,
  pub readonly uses: List<Use>,
  pub readonly expired: NonNegative,
  pub readonly available: NonNegative,
}
  // No cent is lost or made up.
  claim @uses.sum(use => use.amount) + @expired + @available == @original
  // Nothing is used outside its window.
  claim every use in @uses { use.amount > 0 and @window.covers(use.year) }

pub Carryover is Json

internal fn Carryover.new(
  take kind: Kind,
  origin: Year,
  window: Window,
  amount: NonNegative,
) -> Carryover {
  Carryover { kind, origin, window, original: amount, uses: [], expired: 0, available: amount }
}

pub fn Carryover.used(self) -> Money { @uses.sum(use => use.amount) }

internal fn Carryover.is_spent_in_own_year(self) -> Bool {
  claim result == (@cents_used_in(@origin) == @original.units)

  @available == 0 and @expired == 0 and @uses.all(use => use.year == @origin)
}

internal spec fn Carryover.cents_left(self) -> Int { @available.units + @expired.units }

internal spec fn Carryover.is_unused(self) -> Bool {
  @cents_left() == @original.units and every year: Int { @cents_used_in(year) == 0 }
}

// `after` is the same amount, once `year` has used that many more cents of it.
internal spec fn Carryover.gives(self, after: Carryover, year: Int, cents: Int) -> Bool {
  identical(after.kind, @kind)
    and after.origin == @origin
    and identical(after.window, @window)
    and after.original == @original
    and after.cents_left() == @cents_left() - cents
    and every other: Int {
      after.cents_used_in(other) == @cents_used_in(other) + if other == year { cents } else { 0 }
    }
}

internal spec fn Carryover.cents_used_in(self, year: Int) -> Int {
  @uses.sum(use => if use.year == year { use.amount.units } else { 0 })
}

internal spec fn Carryover.cents_used_before(self, year: Int) -> Int {
  @uses.sum(use => if use.year < year { use.amount.units } else { 0 })
}

// All that `year` could use of the amount, once the earlier years have had theirs.
internal spec fn Carryover.cents_usable_in(self, year: Int) -> Int {
  if @window.covers(year) { @original.units - @cents_used_before(year) } else { 0 }
}

// Whether all of the amount was used, in `year` or earlier.
internal spec fn Carryover.is_used_up_by(self, year: Int) -> Bool {
  @available == 0 and @expired == 0 and every use in @uses { use.year <= year }
}

// Takes the amount through `year`, which uses as much as fits in `room`. If that was its last year,
// the rest expires. Returns how much was used.
internal fn Carryover.pass_through(edit self, year: Year, room: NonNegative) -> NonNegative {
  claim result == if @window.covers(year) { min(room, old @available) } else { 0 }
  claim @uses == if result > 0 { old @uses + [Use { year, amount: result }] } else { old @uses }
  claim if @window.ends_before(year + 1) { @available == 0 } else { @expired == old @expired }

  amount: Money = if @window.covers(year) { min(room, @available) } else { 0 }
  if amount > 0 {
    @uses.push(Use { year, amount })
    @available -= amount
  }

  @expire_before(year + 1)
  amount
}

// Adds to what `year` has used. The years may come in any order, and the uses stay earliest first.
internal fn Carryover.use_in(edit self, year: Year, amount: Money) {
  proved require 0 < amount <= @available, @window.covers(year)
  claim never panics
  claim (old self).gives(self, year, amount.units) and @expired == old @expired

  at = @uses.partition_point(use => use.year < year)
  if at < @uses.size and @uses[at].year == year {
    @uses[at].amount += amount
  } else {
    @uses.insert(at, Use { year, amount })
  }

  @available -= amount
}

// Expires what's left, if its window has closed by the start of `year`.
internal fn Carryover.expire_before(edit self, year: Int) {
  if @window.ends_before(year) {
    @expired += @available
    @available = 0
  }
}
