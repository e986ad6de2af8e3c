fn loss_of_100(last: Int?) -> Carryover {
  Carryover(:loss, 2020, Window { first: 2019, last }, 100)
}

test "an amount is used at both ends of its window, and not beyond them" {
  var loss = loss_of_100(2021)
  expect loss.pass_through(2018, 10) == 0
  expect loss.pass_through(2019, 10) == 10
  expect loss.pass_through(2020, 0) == 0
  expect loss.available == 90 and loss.expired == 0
  expect loss.pass_through(2021, 30) == 30
  expect loss.available == 0 and loss.expired == 60
  expect loss.pass_through(2022, 10) == 0
  expect loss.uses == [Use { year: 2019, amount: 10 }, Use { year: 2021, amount: 30 }]
  expect loss.used() == 40
}

test "an amount with no last year waits until it's used up" {
  var loss = loss_of_100(none)
  expect loss.pass_through(9998, 500) == 100
  expect loss.pass_through(9999, 500) == 0
  expect loss.expired == 0
}
