// Lays out a report as plain text.

pub module

import unicode { Align }
import ./carryover { Carryover }
import ./ripple { Change, Report, Share }
import ./tax_year { Return }
import ./units { Money }

pub fn report_text(report: Report) -> Text {
  var opening = summary(report), before_title = "Losses and credits before the amendment"
  if not report.miscalculated_years.is_empty() {
    years = report.miscalculated_years.map(year => "{year}").join(", ")
    opening += "Miscalculated as filed: {years}\n"
    before_title += ", as they should have been filed"
  }

  var sections: List<Text> = [opening]
  if report.by_correction is some(shares) { sections.push(breakdown(shares)) }
  sections += report.changes.map(side_by_side)
  sections.push(schedule(before_title, report.carryovers_before))
  sections.push(schedule("Losses and credits after the amendment", report.carryovers_after))
  sections.join("\n")
}

fn summary(report: Report) -> Text {
  if report.changes.is_empty() { return "No year needs amendment.\n" }

  years = report.changes.map(change => "{change.year}").join(", ")
  "Years to amend: {years}\nNet balance: {balance_text(report.balance)}\n"
}

fn breakdown(shares: [Share]) -> Text {
  var text = "What each correction adds to the balance\n"
  for share in shares {
    label = if share.year is some(year) { "{year}" } else { "Miscalculations" }
    text += "  {label}: {signed(share.balance)}\n"
  }

  text
}

fn side_by_side(change: Change) -> Text {
  // An amendment can add a kind of credit, but one that it withdraws stays, with a zero.
  credit_names = change.corrected.credits_earned.keys().sorted()
  corrected_lines = lines(change.corrected, credit_names)
  var rows: List<List<Text>> = [["{change.year}", "Filed", "Corrected", "Change"]]
  for at, (label, filed) in lines(change.filed, credit_names) {
    (_, corrected) = corrected_lines[at]
    rows.push(["  {label}", figure(filed), figure(corrected), difference(corrected - filed)])
  }

  unicode.format_table(rows, [:left, :right, :right, :right]) + "  Balance: {settlement(change)}\n"
}

// Says what a barred refund comes to whenever it changes, since the next history needs that figure.
fn settlement(change: Change) -> Text {
  var text = balance_text(change.balance)
  set_off = change.corrected.tax - change.filed.tax - change.balance
  if set_off > 0 {
    text += ", after setting off {figure(set_off)} overpaid earlier"
  }

  if change.barred_refund > 0 {
    text += " (the year is closed, so {figure(change.barred_refund)} overpaid isn't refunded)"
  } else if set_off > 0 {
    text += " (nothing stays overpaid)"
  }

  text
}

fn lines(figures: Return, credit_names: [Text]) -> List<(Text, Money)> {
  var labeled: List<(Text, Money)> = [
    ("Income", figures.income),
    ("Deductions", figures.deductions),
    ("Loss for the year", figures.loss()),
    ("Loss deduction", figures.loss_deduction),
    ("Taxable income", figures.taxable_income()),
    ("Tax before credits", figures.tax_before_credits()),
  ]
  for name in credit_names {
    labeled.push(("Credit earned: {name}", figures.credits_earned.get(name) else 0))
  }

  labeled.push(("Credits used", figures.credits_used))
  labeled.push(("Tax", figures.tax))
  labeled
}

fn schedule(title: Str, carryovers: [Carryover]) -> Text {
  if carryovers.is_empty() { return "{title}: none\n" }

  var rows: List<List<Text>> = [
    ["  Origin", "Last year", "Original", "Used", "Expired", "Available", "Used in"],
  ]
  for amount in carryovers {
    rows.push([
      "  {amount.origin} {amount.kind}",
      if amount.window.last is some(last) { "{last}" } else { "none" },
      figure(amount.original),
      figure(amount.used()),
      figure(amount.expired),
      figure(amount.available),
      amount.uses.map(use => "{use.year}: {figure(use.amount)}").join("; "),
    ])
  }

  "{title}\n" + unicode.format_table(rows, [:left, :right, :right, :right, :right, :right])
}

fn balance_text(balance: Money) -> Text {
  if balance > 0 { return "{figure(balance)} due" }
  if balance < 0 { return "{figure(-balance)} refund" }
  "nothing due"
}

fn difference(amount: Money) -> Text {
  if amount == 0 { "" } else { signed(amount) }
}

fn signed(amount: Money) -> Text {
  if amount > 0 { "+{figure(amount)}" } else { figure(amount) }
}

fn figure(amount: Money) -> Text { amount.text().with_commas() }
