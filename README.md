# Amended Return Ripple

This program is for an accountant who finds a mistake in a tax return that was filed years ago. Correcting one year can change the losses and credits that it carries into others, so those years need amending too. The program follows the change through every year that it touches, earlier or later. It lists the years to amend, with the filed and corrected figures side by side and the balance for each.

It's a Stet library, with a small command that drives it. It has no country's law built in, so you supply the brackets and the rules for carrying losses and credits.

## An example

The command reads a **history**, which has the filed returns and the law, and an **amendment**, which has the corrected figures. Here the tax is a flat 20%, and the deductions for 2022 should have been 80,000 and not 40,000. Run `stet build` in this folder, and then:

```sh
cat > tmp/history.json <<'END'
{
  "rules": {"losses": [{"expires_after": 20}]},
  "years": [
    {"year": 2022, "brackets": [{"over": 0, "rate": 0.2}],
     "filed": {"income": 50000, "deductions": 40000, "tax": 2000}},
    {"year": 2023, "brackets": [{"over": 0, "rate": 0.2}],
     "filed": {"income": 50000, "tax": 10000}}
  ]
}
END
echo '{"year": 2022, "deductions": 80000}' > tmp/amendment.json
tmp/main tmp/history.json tmp/amendment.json
```

That leaves 2022 with a loss of 30,000, which is carried into 2023, so both years get a refund:

```text
Years to amend: 2022, 2023
Net balance: 8,000.00 refund

2022                      Filed  Corrected      Change
  Income              50,000.00  50,000.00
  Deductions          40,000.00  80,000.00  +40,000.00
  Loss for the year        0.00  30,000.00  +30,000.00
  Loss deduction           0.00       0.00
  Taxable income      10,000.00       0.00  -10,000.00
  Tax before credits   2,000.00       0.00   -2,000.00
  Credits used             0.00       0.00
  Tax                  2,000.00       0.00   -2,000.00
  Balance: 2,000.00 refund

2023                      Filed  Corrected      Change
  Income              50,000.00  50,000.00
  Deductions               0.00       0.00
  Loss for the year        0.00       0.00
  Loss deduction           0.00  30,000.00  +30,000.00
  Taxable income      50,000.00  20,000.00  -30,000.00
  Tax before credits  10,000.00   4,000.00   -6,000.00
  Credits used             0.00       0.00
  Tax                 10,000.00   4,000.00   -6,000.00
  Balance: 6,000.00 refund

Losses and credits before the amendment: none

Losses and credits after the amendment
  Origin     Last year   Original       Used  Expired  Available  Used in
  2022 loss       2042  30,000.00  30,000.00     0.00       0.00  2023: 30,000.00
```

[A longer example](examples/report.txt), in examples/, has closed years and a credit that expires.

## The command

    tmp/main [--json] [--save-history FILE] HISTORY AMENDMENT

AMENDMENT may be `-`, for standard input. `--json` prints the report as JSON, where a positive balance is owed and a negative one is a refund. `--save-history` first writes the history as it will stand once the listed returns are filed, so that the next amendment can start from it. It never replaces a file, and if it can't save, there's no report and no new file.

The exit code is 1 if the amendment is refused, 2 if the input is unreadable or invalid or FILE exists, and 3 if output was lost or FILE can't be written. A closed pipe ends the command by SIGPIPE.

## The fields

Years run from 1 to 9999. Amounts have up to two decimal places, and go up to 9 trillion. Only income may be negative. Rates and limits are fractions from 0 to 1, with up to six places. Fields in **bold** are required, and an unknown field is an error.

| In the [history](examples/history.json) | Meaning |
|-|-|
| **`years`** | Every year, in order and with no gap. |
| `rules.losses`, `rules.credits.NAME` | A list of `{from, carry_back, expires_after}`, earliest first. An amount follows the rule in force in its year of origin. By default a rule has always applied, carries nothing back and never expires. Every loss and credit needs a rule. |
| `brought_forward` | What was left from before the first year, as a list of `{origin, loss, credits: {NAME: amount}}`, oldest first. |
| `skip_earlier_years` | Says that the years before the first can't use any carryback. Without it, [a carryback that reaches them](#carrybacks) is refused. |

| In a year | Meaning |
|-|-|
| **`year`**, **`brackets`** | The brackets are a rising list of `{over, rate}` that starts at 0. |
| **`filed`** | **`income`**, `deductions` and `credits_earned: {NAME: amount}`, and the lines worked out from them: `loss_deduction`, `credits_used` and **`tax`**. Give them as they stand today, after any earlier amendment or carryback claim. |
| `loss_limit`, `credit_limit` | The share of net income that losses may offset, and of tax that credits may. Both default to 1. |
| `whole_dollars` | True if the year is filed in [whole dollars](#whole-dollars). It's false by default, and a history may have years of both kinds. |
| `closed_to_refunds` | True if it's too late to claim a refund. The year can still owe more tax. |
| `barred_refund` | What's left overpaid in this closed year, as given by the latest report that listed it. It's set against any new tax for the year. |

| In the [amendment](examples/amendment.json) | Meaning |
|-|-|
| **`year`** | The year to amend, unless there are `corrections`. |
| `income`, `deductions`, `credits_earned` | The corrected figures. A figure that's left out or null stays as filed. So does a credit that's left out or null, so withdraw one by giving it 0. A credit that's neither in the rules nor on that year's return is refused, even at 0, unless it's null. |
| `corrections` | To amend several years, a list of `{year, income, deductions, credits_earned}` in place of those four fields. It has one or more, in any order and with each year once. If one is refused, they all are. |
| `correct_miscalculations` | True to correct every [miscalculated year](#miscalculated-years) as well. |

## The finer rules

### The order of use

Losses come first, and each goes to the earliest year that can use it. Only an unused credit is carried, so credits are placed by taking the years in order:

1. A year uses the credits carried forward to it, and then its own, within its limit. That holds for a closed year too.
2. What's left of its own goes back as far as its rule allows, earliest year first, into the room that those years still have.
3. The rest goes forward.

Each year takes the oldest credit first, of whatever kind, even if a newer one then expires. Of two from one year, it takes the one that expires sooner, and then the first by name.

### Carrybacks

Without `skip_earlier_years`, a loss whose carryback reaches before the first year is refused. So is such a credit, if its own year leaves some of it unused, before the amendment or after the whole of it.

**A loss that's carried back to a closed year is spent there for no refund,** even if an open year could have used it. To waive the carryback, give the loss's year of origin a rule without one, and start the usual rule again a year later. This waives it for 2022 alone:

    "losses": [
      {"carry_back": 2, "expires_after": 20},
      {"from": 2022, "expires_after": 20},
      {"from": 2023, "carry_back": 2, "expires_after": 20}
    ]

The rules apply to the filed returns too, so any that already deduct a 2022 carryback then count as miscalculated.

### Miscalculated years

A year is miscalculated if its filed `loss_deduction`, `credits_used` or `tax` differs from what the rules give for the whole history's filed income, deductions and credits earned. The amendment's figures play no part. Such a history is refused, so that a mistyped bracket can't pass for a refund.

With `correct_miscalculations`, those years are corrected instead. [The report](test/cases/loss_deducted_a_year_late/report.txt) names them, and its first table of losses and credits shows what should have been filed. In the library and in JSON they're `miscalculated_years`.

### Several corrections

Corrections are applied together, and each year is settled once. Where years are closed, that can cost less than amending them one at a time. This amends the longer example, and then corrects two years of the history that results:

    tmp/main --save-history tmp/second.json examples/history.json examples/amendment.json
    echo '{"corrections": [{"year": 2022, "income": 105000}, {"year": 2025, "deductions": 30000}]}' |
      tmp/main --save-history tmp/third.json tmp/second.json -

The second report begins:

    Years to amend: 2022, 2023, 2025
    Net balance: nothing due

    What each correction adds to the balance
      2022: +1,400.00
      2025: -1,400.00

A correction's **share** is what it adds to the net balance, once the corrections to earlier years have been made. In those steps, a credit's carryback skips the years before the first. If any year is miscalculated, the net balance with no correction comes first, as "Miscalculations". In the library and in JSON the shares are `by_correction`, a list of `{year, balance}` in which that one has no `year`. With one correction they're left out.

### Whole dollars

A whole-dollar year rounds three lines to the nearest dollar, with 50 cents going up. In order:

1. The loss deduction is worked out as in any year, and then rounded. So a limit of 80% on 50,001 gives 40,001.
2. The tax before credits is what the brackets give after that deduction, rounded once. So 1,000.496 is 1,000.
3. The credits used are worked out from that rounded tax, and then rounded.

The tax is line 2 less line 3, and the other figures stay as given. Cents that are rounded off a loss or a credit are carried, or expire, like any other remainder.

Rounding up may pass a limit by up to 50 cents, but it never uses what isn't there. With only 100.60 of loss, credit or net income, the year uses 100, and a return that was filed with 101 is miscalculated. So give the figures as they stand on the return, such as a credit earned of 101 and not 100.60.

The year takes credits a whole dollar at a time, both in its own turn and from each later year's carryback. Any cents that it left, and that are still there, go first. So a year that used 100 of its own 100.60 takes those 0.60 and 50.40 of a carryback of 50.70.

### Saved histories

A saved history is indented JSON with every default written out, and it passes on each year's `barred_refund`. A year whose filed `tax` and `barred_refund` come to over 9 trillion is accepted, but its report may give a `barred_refund` that no history can hold. `--save-history` then names the year and exits with 1.

A history that an older version saved still opens. But if its filed lines carry a credit back that the credit's own year could have used, those years are miscalculated.

## The library

Call `ripple.amend(history, amendment)`, in [src/ripple.stet](src/ripple.stet). It returns a `Report` or fails with a [`Problem`](src/problem.stet), and does no input or output. `ripple.amend_years` does the same for a [`MultiYearAmendment`](src/amendment.stet), which has a list of corrections. `layout.report_text` formats a report. [`filing.history_after(history, report)`](src/filing.stet) gives the next history or fails with `RefundTooLarge`, and panics if the report's years or filed returns aren't that history's.

To use it in another project, run `stet add DIR/src tax/ripple` there, where DIR is this folder:

```stet
import tax/ripple
import tax/ripple/amendment { Amendment }
import tax/ripple/brackets { Bracket }
import tax/ripple/history { History }
import tax/ripple/tax_year { Return, TaxYear }

fn main() {
  filed = Return { income: 50_000, tax: 10_000 }
  year = TaxYear { year: 2022, brackets: [Bracket { over: 0, rate: 0.20 }], filed }
  report = ripple.amend(History { years: [year] }, Amendment { year: 2022, deductions: 4_000 })
  for change in report.changes { Console.print("{change.year}: {change.balance}") }  // 2022: -800.00
}
```

## What's proved, and what's only tested

These are proved of the library's report, for every history and amendment. [src/promises.stet](src/promises.stet) says exactly what a right report is.

- The corrected returns have the amendment's figures, and otherwise the filed income, deductions and credits earned. Their other lines follow the brackets, limits, rounding and order of use above, which allow only one answer.
- Every loss and credit is listed once, and its used, expired and available parts add up to it. It's used only in the years that its rule allows, and doesn't expire early. No credit is carried while its own year could use more of it, apart from less than a dollar in a whole-dollar year.
- A year is listed exactly when its return changes. An open year's balance is the change in its tax, and the balances add up to the net balance. So do the shares, each of which is as defined above.
- A closed year yields no refund, and is billed only for tax beyond its filed tax and `barred_refund`. Closing a year changes no corrected return, loss or credit.
- Every miscalculated year is named, and no other. If there are none, the "before" table agrees with the returns as filed.
- Once the corrected returns are filed, as `history_after` files them, no year is miscalculated, and the same amendment is accepted and lists no year.
- Corrections that are accepted in two orders give the same returns, losses, credits and net balance in both. Filing them in two steps ends with the same returns, losses and credits, and never costs less, provided that both steps and the whole are accepted.
- An amendment with an unknown credit, or with a carryback that needs a missing year, is always refused. The reason for every refusal is true, and amending never panics or overflows, short of running out of memory.

Of the command, it's proved that it saves only after the amendment is accepted, and prints the report only after trying to save. Its only way of writing a file refuses an existing one, and it never removes a file that was there when it began to save.

**The proofs take the history as given.** A wrong bracket or rule that the filed lines also follow goes unnoticed, and so does a `barred_refund` that wasn't passed on. They start after the JSON is read, and end before anything is written as text.

These are only tested:

- JSON is read and written correctly, including nulls and older saved histories. The printed report, the wording of refusals and the exit codes are right.
- A failed save stops the report. A saved file holds the right history, and is whole or absent after a failing disk, a kill, a power loss or a second run at the same time.
- The order of the corrections changes nothing else in a report, nor a refusal's reason. Filing them in more than two steps ends the same way too, and never costs less.
- Over several amendments, what's paid for a closed year comes to its highest tax since it closed, as long as each `barred_refund` is passed on.
- A report lists losses ahead of credits, and gives each amount one use a year, earliest first.
- Another project can add the library and call it.
- A history of 9,999 years is answered. Time grows with the number of years, times the number of losses and credits, times the number of corrections. With a credit in each of 9,999 years, a correction adds up to about a second.

As a check on the claims themselves, the reports and refusals for 12,500 random histories are compared with [a separate, slow model](src/model.tests). To run the proofs and the tests, use `stet prove --thorough` and `stet test --thorough --scripts`.
