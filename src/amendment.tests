test "in JSON, an amendment is a correction with one more field" {
  figures = `{"year":2022,"income":5.00,"credits_earned":{"wind":7.00}`
  correction = Correction { year: 2022, income: 5, credits_earned: Map.of_pairs([("wind", 7)]) }
  expect json.encode(correction) == figures + "}"
  expect json.encode(Amendment.of(correction, true)) == figures + `,"correct_miscalculations":true}`
}
