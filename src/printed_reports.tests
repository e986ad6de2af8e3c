// Reads back the printed reports of random histories, as their user would.
import ./layout
import ./model
import ./random_cases { Dice, make_slip, mixes, random_case }
import ./ripple { amend }
import ./samples { after_filing }
import ./tax_year { Credits, TaxYear }
import ./units { Money }

fn read_figure(printed: Str) -> Money {
  Money.read(printed.replace(",", "")) else panic("only figures are read")
}

// The figure just before `words`, if the line has them.
fn figure_before(line: Str, words: Str) -> Money? {
  (before, after) = line.cut_text(words)
  if after is none { return none }
  Money.read((try before.words().last()).replace(",", ""))
}

// Copies a year's printed table into its record, as an accountant would. What the table doesn't
// mention stays as it was. Returns the printed balance.
fn TaxYear.copy_from(edit self, table: Str) -> Money {
  for line in table.lines() {
    cells = line.split_text("  ").map(cell => cell.trim()).filter(cell => not cell.is_empty())
    [label, _, corrected, ..] = cells else continue
    match label {
      "Income" => @filed.income = read_figure(corrected)
      "Deductions" => @filed.deductions = read_figure(corrected)
      "Loss deduction" => @filed.loss_deduction = read_figure(corrected)
      "Credits used" => @filed.credits_used = read_figure(corrected)
      "Tax" => @filed.tax = read_figure(corrected)
      else => if label.strip_prefix("Credit earned: ") is some(name) {
        @filed.credits_earned[name] = read_figure(corrected)
      }
    }
  }

  if table.contains("nothing stays overpaid") { @barred_refund = 0 }
  if figure_before(table, " overpaid isn't refunded") is some(left) { @barred_refund = left }
  figure_before(table, " due") else -(figure_before(table, " refund\n") else 0)
}

test "the printed report gives each balance, and all that the next history needs" {
  mix = each(mixes)
  for seed in 0..300 {
    var dice = Dice(u64(seed), mix)
    (history, amendment) = random_case(edit dice)
    report = amend(history, amendment)
    text = layout.report_text(report)

    var copied = copy history
    for at, change in report.changes {
      table = text.split_text("\n\n").list()[1 + at] + "\n"
      expect table.starts_with("{change.year} ")

      was_overpaid = history.years[change.year - 2020].barred_refund
      expect copied.years[change.year - 2020].copy_from(table) == change.balance
      expect copied.years[change.year - 2020].barred_refund == change.barred_refund
      expect (figure_before(table, " overpaid earlier") else 0)
        == max(was_overpaid - change.barred_refund, 0)
    }

    expect copied == after_filing(history, report)
  }
}

test "the printed report names the miscalculated years, and otherwise says nothing of them" {
  mix = each(mixes)
  var counts = Set<Int>()
  for seed in 0..300 {
    var dice = Dice(u64(seed), mix)
    var (history, amendment) = random_case(edit dice)
    amendment.correct_miscalculations = true
    for _ in 0..dice.below(4) { make_slip(edit dice, edit history, edit amendment) }
    if not model.problems(history, amendment.to_multi_year()).is_empty() { continue }

    text = layout.report_text(amend(history, amendment))
    wrong = model.miscalculated_years(history).map(year => "{year}")
    lines = text.lines().map(line => line.trim_suffix(": none"))
    counts.add(wrong.size)
    if wrong.is_empty() {
      expect lines.has("Losses and credits before the amendment")
      expect not text.contains("Miscalculated")
    } else {
      expect lines[1].starts_with("Net balance: ")
      expect lines[2] == "Miscalculated as filed: " + wrong.join(", ")
      expect lines.has("Losses and credits before the amendment, as they should have been filed")
    }
  }

  expect counts.has(0) and counts.has(1) and counts.has(2)
}
