import ./amendment { Amendment }
import ./samples { history_of, solar }

fn text_for(amendment: Amendment) -> Text {
  report_text(ripple.amend(history_of([Return { income: 1_000, tax: 100 }]), amendment))
}

test "a report with nothing to list says so" {
  expect text_for(Amendment { year: 2020 }).lines() == [
    "No year needs amendment.",
    "",
    "Losses and credits before the amendment: none",
    "",
    "Losses and credits after the amendment: none",
  ]
}

test "extra tax is shown as due" {
  expect text_for(Amendment { year: 2020, income: 21_000 }).contains("  Balance: 2,000.00 due\n")
}

test "a credit that was never claimed is shown as filed at zero" {
  text = text_for(Amendment { year: 2020, credits_earned: solar(130) })
  rows = text.lines().map(line => line.words().list().join(" "))
  expect rows.has("Credit earned: solar 0.00 130.00 +130.00")
  expect rows.has("2020 solar credit 2022 130.00 100.00 0.00 30.00 2020: 100.00")
}
