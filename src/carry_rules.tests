const rules = CarryRules {
  losses: [Rule { from: 1998, carry_back: 2, expires_after: 20 }, Rule { from: 2018 }],
  credits: Map.of_pairs([("child", [Rule { expires_after: 0 }])]),
}

test "an amount keeps the rule of its year of origin" {
  expect rules.window(:loss, 2017) == Window { first: 2015, last: 2037 }
  expect rules.window(:loss, 2018) == Window { first: 2018, last: none }
}

test "a credit that can't be carried is good for its own year" {
  expect rules.window(:credit("child"), 2020) == Window { first: 2020, last: 2020 }
}

test "no rule is made up" {
  expect rules.window(:loss, 1997) is none
  expect rules.window(:credit("solar"), 2020) is none
}

test "two rules can't start in one year, or out of order" {
  expect Rules.of([Rule { from: 2018 }, Rule { from: 2018 }]) is none
  expect Rules.of([Rule { from: 2018 }, Rule { from: 2017 }]) is none
}
