import ./carryover { Window }
import ./units { Money }

fn entry(origin: Year, first: Int, last: Int?) -> Entry {
  Entry { kind: :loss, origin, window: Window { first, last }, amount: 100 }
}

fn LossPool.used(self) -> List<Money> { @carryovers.map(each => each.used()) }

test "the oldest amount goes first, even if a newer one then expires" {
  var pool = LossPool([entry(2020, 2020, 2020), entry(2018, 2018, none)], 2020)
  expect pool.draw(2020, 130) == 130
  expect pool.used() == [100, 30]
  expect pool.carryovers[1].origin == 2020 and pool.carryovers[1].expired == 70
}

test "of two amounts from one year, the one that expires sooner goes first" {
  var pool = LossPool([entry(2020, 2020, none), entry(2020, 2020, 2025)], 2020)
  expect pool.draw(2020, 40) == 40
  expect pool.carryovers[0].window.last == 2025
  expect pool.used() == [40, 0]
}

test "a newer amount is carried back to a year that an older one can't reach" {
  var pool = LossPool([entry(2021, 2021, none), entry(2022, 2020, none)], 2020)
  expect pool.draw(2020, 500) == 100
  expect pool.used() == [0, 100]
}

test "an amount that expired before the first year is never used" {
  var pool = LossPool([entry(2010, 2010, 2019)], 2020)
  expect pool.carryovers[0].expired == 100
  expect pool.draw(2020, 500) == 0
}

test "only what the next year can reach is usable, up to its room" {
  pool = LossPool([entry(2018, 2018, 2019), entry(2020, 2020, none), entry(2021, 2021, none)], 2020)
  expect pool.usable(500) == 100
  expect pool.usable(40) == 40
}
