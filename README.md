# Amended Return Ripple

A Stet library that amends the tax return for one year or several, and follows the changed losses and credits into every other year that they touch, earlier or later. It lists the years that need amendment, with filed and corrected figures side by side and the balance for each. It has no country's law built in: you supply the brackets and the carry rules.

## The command

    stet build
    tmp/main examples/history.json examples/amendment.json
    echo '{"year": 2024, "income": 45000}' | tmp/main --json examples/history.json -

In the first example, 40,000 of deductions were missed in 2021. The larger loss reaches 2022, which is closed, and 2023, where it frees a credit. Part of that credit brings a refund in 2025, and the rest expires. Here's some of [the whole report](examples/report.txt):

    Years to amend: 2021, 2022, 2023, 2025
    Net balance: 1,600.00 refund

    2022                      Filed  Corrected      Change
      Loss deduction      30,000.00  40,000.00  +10,000.00
      Tax                  2,000.00   1,000.00   -1,000.00
      Balance: nothing due (the year is closed, so 1,000.00 overpaid isn't refunded)

A year is **miscalculated** if its filed `loss_deduction`, `credits_used` or `tax` differs from what the rules give when the whole history is worked out from its filed income, deductions and credits earned. The amendment's figures play no part, so a loss deducted a year late makes both years miscalculated, and such a year needs no amendment if the amendment makes its filed lines right. With `correct_miscalculations`, [the report](test/cases/loss_deducted_a_year_late/report.txt) names any such years under the net balance, and its first table of losses and credits is then titled "as they should have been filed". In the library and in JSON they're `miscalculated_years`, earliest first, which is `[]` if there are none.

With `--json`, a positive balance is owed and a negative one is a refund. The exit code is 1 if the amendment is refused, 2 for input that's unreadable or invalid, and 3 if output was lost. A closed pipe ends it by SIGPIPE.

### Two amendments in a row

`--save-history FILE` also writes the history as it will stand once the listed returns are filed, as indented JSON with every default written out. The next amendment starts from that. Here the second one corrects two years together:

    tmp/main --save-history second.json examples/history.json examples/amendment.json
    echo '{"corrections": [{"year": 2022, "income": 105000}, {"year": 2025, "deductions": 30000}]}' |
      tmp/main --save-history third.json second.json -

Its report begins:

    Years to amend: 2022, 2023, 2025
    Net balance: nothing due

    What each correction adds to the balance
      2022: +1,400.00
      2025: -1,400.00

The corrections are applied together, and each year is settled once. Where years are closed, that can cost less than amending them one at a time.

A correction's **share** is the net balance with it and the corrections to earlier years, less the net balance with only those. Plus means more to pay. If any year is miscalculated, the net balance with no correction comes first, as "Miscalculations". In the library and in JSON the shares are `by_correction`, a list of `{year, balance}` in which that one has no `year`. With one correction they're left out.

Saving never replaces a file. It exits with 2 if FILE exists, with 1 if a `barred_refund` is too large for a history, and with 3 if FILE can't be written. There's then no report and no new file.

## The input

Amounts have up to two decimal places, and go up to 9 trillion. Only income may be negative. Rates and limits are fractions from 0 to 1, with up to six places. Fields in **bold** are required, and an unknown field is an error.

| In the [history](examples/history.json) | Meaning |
|-|-|
| **`years`** | Every year, in order and with no gap. |
| `rules.losses`, `rules.credits.NAME` | A list of `{from, carry_back, expires_after}`, earliest first. An amount follows the rule in force in its year of origin. By default a rule has always applied, carries nothing back and never expires. Every loss and credit needs a rule. |
| `brought_forward` | What was left from before the first year, as a list of `{origin, loss, credits: {NAME: amount}}`, oldest first. |
| `skip_earlier_years` | Says that the years before the first can't use any carryback. Without it, a loss's carryback that reaches them is refused, and so is [a credit's](#the-order-of-use) if its own year leaves some of it unused. |

| In a year | Meaning |
|-|-|
| **`year`**, **`brackets`** | The brackets are a rising list of `{over, rate}` that starts at 0. |
| **`filed`** | **`income`**, `deductions` and `credits_earned: {NAME: amount}`, and the lines worked out from them: `loss_deduction`, `credits_used` and **`tax`**. Give them as they stand today, after any earlier amendment or carryback claim. |
| `loss_limit`, `credit_limit` | The share of net income that losses may offset, and of tax that credits may. Both default to 1. |
| `whole_dollars` | True if the year is filed in [whole dollars](#whole-dollars). It's false by default, and a history may have years of both kinds. |
| `closed_to_refunds` | True if it's too late to claim a refund. |
| `barred_refund` | What's left overpaid in this closed year, as given by the latest report that listed it. It's set against any new tax for the year. |

| In the [amendment](examples/amendment.json) | Meaning |
|-|-|
| **`year`** | The year to amend, unless there are `corrections`. |
| `income`, `deductions`, `credits_earned` | The corrected figures. A figure that's left out or null stays as filed. So does a credit that's left out or null, so withdraw one by giving it 0. A credit that's neither in the rules nor on that year's return is refused, even at 0, unless it's null. |
| `corrections` | To amend several years, a list of `{year, income, deductions, credits_earned}` in place of those four fields. It has one or more, in any order and with each year once. If one is refused, they all are. |
| `correct_miscalculations` | Also corrects every year whose filed lines don't follow from the rules, such as a forgotten carryover. Without it, such a history is refused, so that a mistyped bracket can't pass for a refund. |

**A loss that's carried back to a closed year is spent there for no refund,** even if an open year could have used it. To waive the carryback, give the loss's year of origin a rule without one, and start the usual rule again a year later. This waives it for 2022 alone:

    "losses": [
      {"carry_back": 2, "expires_after": 20},
      {"from": 2022, "expires_after": 20},
      {"from": 2023, "carry_back": 2, "expires_after": 20}
    ]

The rules apply to the filed returns too, so any that already deduct a 2022 carryback then count as miscalculated.

**A report can't always be fed back in.** A year whose filed `tax` and `barred_refund` come to over 9 trillion is accepted, and its report is right. But that may give a `barred_refund` of over 9 trillion, which the next history can't hold. So `--save-history` names the year and exits with 1, and a history with that figure typed in is refused with exit code 2.

### The order of use

Losses come first, and each goes to the earliest year that can use it. Only an unused credit is carried, so credits are placed by taking the years in order:

1. A year uses the credits carried forward to it, and then its own, within its limit. That holds for a closed year too.
2. What's left of its own goes back as far as its rule allows, earliest year first, into the room that those years still have.
3. The rest goes forward.

Each year takes the oldest credit first. Of two from one year, it takes the one that expires sooner, and then the first by name. What a credit's own year uses isn't there for an earlier year, so it doesn't hold up another credit's carryback.

Without `skip_earlier_years`, a credit whose carryback reaches before the first year is refused only if its own year leaves some of it unused, before the amendment or after the whole of it. The steps between, which give each correction's share, are worked out as if the earlier years were skipped.

A history that was saved when credits still went to the earliest year first opens as before, but any filed lines that follow that order are miscalculated.

### Whole dollars

In a year with `"whole_dollars": true`, three lines are rounded to the nearest dollar, with 50 cents going up. In order:

1. The loss deduction is worked out as in any year, and then rounded. So a limit of 80% on 50,001 gives 40,001, and on 50,003 gives 40,002.
2. The tax before credits is what the brackets give after that deduction, added up exactly and rounded once. So 1,000.496 is 1,000.
3. The credits used are worked out from that rounded tax, and then rounded.

The tax is line 2 less line 3. Cents that are rounded off a loss or a credit carry on, or expire, like any other remainder. Income, deductions, credits earned, amounts brought forward and `barred_refund` stay as given, and the report keeps its two decimal places. The filed lines are checked against the rounded ones, so a whole-dollar year that was filed with a tax of 11,000.66 is miscalculated. A saved history keeps each year's setting.

**Rounding up never uses what isn't there.** If only 100.60 of loss or credit is left, the year uses 100, and the 60 cents carry on or expire. A net income of 100.60 likewise takes a loss deduction of at most 100. A return that was filed with 101 in either case is miscalculated. So give a whole-dollar year's figures as they stand on the return, such as a credit earned of 101 and not 100.60.

**A whole-dollar year takes credits a whole dollar at a time,** up to its rounded line, both in its own turn and from each later year's carryback. The cents that it leaves go back or forward like any other remainder. If they're still left when a carryback arrives, they count toward it and go first. So a year that used 100 of its own 100.60 takes those 0.60 and 50.40 of a carryback of 50.70.

## The library

Call `ripple.amend(history, amendment)`, in [src/ripple.stet](src/ripple.stet). It returns a `Report` or fails with a [`Problem`](src/problem.stet), and does no input or output. `ripple.amend_years` does the same for a [`MultiYearAmendment`](src/amendment.stet), which has a list of corrections. `layout.report_text` formats a report. [`filing.history_after(history, report)`](src/filing.stet) gives the next history or fails with `RefundTooLarge`, and panics if the report's years or filed returns aren't that history's.

To use it in another project, run `stet add DIR/src tax/ripple` there, where DIR is this folder:

```stet
import tax/ripple
import tax/ripple/amendment { Amendment }
import tax/ripple/brackets { Bracket }
import tax/ripple/history { History }
import tax/ripple/tax_year { Return, TaxYear }

fn main() {
  filed = Return { income: 50_000, tax: 10_000 }
  year = TaxYear { year: 2022, brackets: [Bracket { over: 0, rate: 0.20 }], filed }
  report = ripple.amend(History { years: [year] }, Amendment { year: 2022, deductions: 4_000 })
  for change in report.changes { Console.print("{change.year}: {change.balance}") }  // 2022: -800.00
}
```

## What's proved, and what's tested

The proofs are about the `Report` that `amend` or `amend_years` returns, for every history and amendment. [src/promises.stet](src/promises.stet) says what a right report is. Below, "the corrected returns" are the listed ones, together with the filed ones for the years that aren't listed.

Proved:
- The corrected returns have every correction's figures, and the filed income, deductions and credits earned everywhere else. An amendment is never accepted with a credit that's neither in the rules nor on that year's return.
- Each loss and credit on those returns, or brought forward, is in `carryovers_after` once and at its full amount, and nothing else is. Its used, expired and available parts add up to that amount.
- Each of them is used only in the years allowed by the rule in force in its year of origin. What's left expires after the last of those years, and no sooner.
- No loss is used while an older loss that the same year could use has something left. Each corrected return deducts as much of the losses as its income and limit allow.
- The credits are used exactly in [the order above](#the-order-of-use), with each year taking all that its tax and limit allow at each of its turns.
- No credit is carried, back or forward, while its own year could use more of it, apart from less than a dollar in a whole-dollar year. A year is only excused if that credit and the ones ahead of it fill it.
- No year uses a credit while one ahead of it, which that year could use, ends up expired or still available. Nor does a year end up with room for what's left, apart from less than a dollar in a whole-dollar year.
- Without `skip_earlier_years`, no report is given if a carryback reaches before the first year for a loss, or for a credit that its own year doesn't use in full, either before the amendment or after it.
- `carryovers_after` records the same amounts for each year as its corrected return. That return's tax is what its brackets give, to the cent, less its credits. A whole-dollar year rounds these lines exactly as [above](#whole-dollars).
- Those rules for losses, credits and tax also hold of `carryovers_before` and the returns as they should have been filed, given their filed income, deductions and credits earned.
- `miscalculated_years` names each year whose filed loss deduction, credits used or tax differs from what should have been filed, once and earliest first, and no other. When it's empty, `carryovers_before` agrees with every return as it was filed. Without `correct_miscalculations`, a report is only given if it's empty.
- In a whole-dollar year, the corrected loss deduction, credits used and tax have no cents. The loss deduction is never more than the net income. Rounding up passes a limit by at most 50 cents, and rounding down takes less than a dollar off a limit, or off what a year is offered at one time.
- A year is listed exactly when its return changes, once and in order. An open year's balance is the change in its tax, and the net balance is the sum over the listed years.
- A closed year yields no refund, and is billed only for tax beyond its filed tax and `barred_refund`. Whichever years are closed, the corrected returns are the same, and so is what becomes of each amount.
- Once the corrected returns are filed, the same amendment is accepted and lists no year.
- With two or more corrections, each has one share, earliest first. A share for miscalculations comes ahead of them exactly when a year is miscalculated. Each share is as [defined above](#two-amendments-in-a-row), and they add up to the net balance.
- Reordering the corrections changes no corrected return, nothing that becomes of an amount, and not the net balance.
- Filing some of the corrections first, and the rest on the history that results, ends with the same returns and carryovers as making them together, and never costs less. That's proved for two steps, provided that all three amendments are accepted. Longer chains are tested.
- `history_after` gives each listed year its corrected return and the report's `barred_refund`, and changes nothing else. It fails exactly when a `barred_refund` is over 9 trillion, and names such a year. In the history that it gives, no year is miscalculated, and the same amendment is accepted and lists no year.
- With `--save-history`, the command saves only after the amendment is accepted, and prints the report only after trying to save. Its only way of writing refuses an existing file, and it never removes a file that was there when it began to save. That a failed save stops the report is only tested.
- The reason in every `Problem` is true, and amending never panics or overflows, short of running out of memory.
- These rules allow only one set of figures for the same facts ([src/uniqueness.stet](src/uniqueness.stet)).

Where the proofs stop:
- They take the history as given. A wrong bracket or rule that the filed lines also follow goes unnoticed, and so does a `barred_refund` that wasn't passed on.
- They start after the JSON is read, and end before the report or the next history is written as text.

Only tested:
- Reading and writing JSON, the printed report with the lines that it derives, the wording of refusals, and exit codes.
- That a saved file holds the history that `history_after` gave, and that it's whole or absent after a failing disk, a kill, a power loss or a second run at the same time.
- That the order of the corrections changes nothing else in a report, nor a refusal's reason.
- That a history with no whole-dollar year gets the same report, byte for byte, as before there was that setting, and that a history saved back then still opens. The rules that are proved of its figures haven't changed.
- That a null figure is read as if it were left out.
- That credits with no `carry_back` are used just as they were when each went to the earliest year first.
- That a report lists losses ahead of credits, and gives each amount one use a year, earliest first.
- That over several amendments, what's paid for a closed year comes to its highest tax since it closed. Each step of that is proved.
- That another project can add the library and call it.
- That a history of 9,999 years is answered. Time grows with the number of years times the number of losses and credits, and times the number of corrections. On 9,999 years that each have a credit, a correction adds about 0.25 s, or up to 1 s if every credit may go back to the first year.

As a check on the claims themselves, whole reports and refusals are compared with a separate model that repeats until nothing changes. That takes 10,000 random histories, with figures from a few cents up to the largest, and a user's slips in half of them, and 2,500 more with a list of corrections. In two fifths of them, each year has an even chance of being in whole dollars.

The input's ranges and order are checked at run time. Bad JSON gets an error, and building such a value in code panics.
