const graduated: Brackets = [
  Bracket { over: 0, rate: 0.10 },
  Bracket { over: 10_000, rate: 0.20 },
  Bracket { over: 50_000, rate: 0.35 },
]

test "each slice of income is taxed at its own rate" {
  expect tax_on(0, graduated) == 0
  expect tax_on(10_000, graduated) == 1_000
  expect tax_on(10_001, graduated) == 1_000.20
  expect tax_on(60_000, graduated) == 12_500
}

test "the tax is rounded once, and half a cent goes up" {
  expect tax_on(0.04, graduated) == 0
  expect tax_on(0.05, graduated) == 0.01
  expect tax_on(0.08, [Bracket { over: 0, rate: 0.1 }, Bracket { over: 0.04, rate: 0.1 }]) == 0.01
}

test "in whole dollars the tax is still rounded once, and 50 cents go up" {
  flat: Brackets = [Bracket { over: 0, rate: 0.10 }]
  expect tax_on(10_004.96, flat, whole_dollars: true) == 1_000
  expect tax_on(10_005, flat, whole_dollars: true) == 1_001

  // Neither bracket's 40 cents would go up by itself.
  expect tax_on(6, flat + [Bracket { over: 4, rate: 0.20 }], whole_dollars: true) == 1
}

test "the largest income can be taxed in full" {
  expect tax_on(9_000_000_000_000, [Bracket { over: 0, rate: 1 }]) == 9_000_000_000_000
}

test "rounding a tax up never passes the largest figure" {
  in_full: Brackets = [Bracket { over: 0, rate: 1 }]
  expect tax_on(0.60, in_full, whole_dollars: true) == 1
  income: Amount = each(8_999_999_999_999.50, 9_000_000_000_000)
  expect tax_on(income, in_full, whole_dollars: true) == 9_000_000_000_000
}

test "more income never means less tax" (a: Amount, b: Amount) {
  expect tax_on(min(a, b), graduated) <= tax_on(max(a, b), graduated)
}

test "brackets have to cover all income, in order" {
  expect Brackets.of([]) is none
  expect Brackets.of([graduated[1]]) is none
  expect Brackets.of([graduated[0], graduated[0]]) is none
  expect Brackets.of([graduated[0], graduated[2], graduated[1]]) is none
}
