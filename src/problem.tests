test "each refusal says what's wrong, and how to go on" {
  expect "{Problem.miscalculated(2020, "tax", 10.01, 10)}"
    == "2020 was filed with tax 10.01, but the figures and rules give 10.00. "
      + "Check them, or set correct_miscalculations if the return itself is wrong"
  expect "{Problem.no_rule(:credit("wind"), 2020)}"
    == "no rule says how the 2020 wind credit is carried"
  expect "{Problem.needs_earlier_years(:loss, 2021, 2019)}"
    == "the 2021 loss is carried back to 2019, before the first year given. "
      + "Add the earlier years, or set skip_earlier_years if they can't use any of it"
}
