// The members of a JSON object. One that has no value is null if `writes_null`, or else left out.
fn members(values: [(Str, Text?)], writes_null: Bool) -> Text {
  values
    .filter(((_, value)) => writes_null or value is not none)
    .map(((name, value)) => "\"{name}\": {value else "null"}")
    .join(", ")
}

test "a null figure is read as if it were left out, in either form of amendment" {
  income: Text? = each(none, "-5")
  deductions: Text? = each(none, "0")
  credits: List<(Str, Text?)>? = each(
    none,
    [("research", none)],
    [("unheard of", none), ("research", "0")],
    [("wind", "7"), ("", none), ("income", none), ("research", "3")],
  )
  (opening, closing) = each((`{`, `}`), (`{"corrections": [{"year": 2021}, {`, `}]}`))

  [with_nulls, without] = [true, false].map(writes_null => {
    earned = credits.map(given => "\{{members(given, writes_null)}}")
    figures: List<(Str, Text?)> = [
      ("year", "2023"),
      ("income", income),
      ("deductions", deductions),
      ("credits_earned", earned),
    ]
    "{opening}{members(figures, writes_null)}{closing}"
  }) else panic("there are two")

  expect decode_amendment(with_nulls) == decode_amendment(without)
}

test "of several faults in an amendment, the first is given" {
  later = each(`"correct_miscalculations": 1`, `"unheard_of": 1`, `"deductions": -1`)
  (opening, closing) = each((`{`, `}`), (`{"corrections": [{`, `}]}`))
  expect decode_amendment("{opening}\"year\": true, {later}{closing}") fails invalid
    and invalid.reason.ends_with(`year": must be a whole number`)
}
