# Notes

## Open questions
None.

## Rules that must always hold
1. Every loss or credit is used, expired or still available, and those parts add up to its original amount.
2. No amount is used while an older one that the same year could use has something left. What a credit's own year uses isn't there for an earlier year.
3. No amount is used after it expires, or further back than its rule allows, and none expires early.
4. A year closed to refunds yields none, and closing it changes no figure or carryover in any year.
5. A year uses all the losses and credits that it can, but never more than its income or its tax.
6. Every year whose figures change is listed, no other is, and an open year's balance is the change in its tax.
7. The ripple runs to its end: once the corrected returns are filed, nothing more changes.
8. A report names every miscalculated year, and no other.
9. When it names none, the "before" table agrees with every return as it was filed.
10. The corrections' shares add up to the net balance exactly.
11. In whatever order the corrections are given, the returns and carryovers end up as if they'd been amended one at a time, and the net balance is never more. One of those steps may be refused for a credit's carryback to before the first year, though the whole is accepted.
12. A saved history is accepted with no year miscalculated, and the same amendment then lists no year.
13. An existing file is never replaced or changed, and a history that couldn't be saved leaves no report and no file.
14. In a whole-dollar year, the corrected loss deduction, credits used and tax never have cents.
15. A history with no whole-dollar year gets the same report as it did before there were any.
16. A null figure in a correction gives the same answer as leaving it out.
17. No credit is carried back while its own year could use more of it, apart from cents that rounding keeps a whole-dollar year from using.
18. A history in which no credit has a `carry_back` gets the same report as it did when credits went to the earliest year first.

## Other rules
- A closed year still owes extra tax. Its lost refund isn't set against another year's tax, and a carryback doesn't reopen it.
- There's one kind of loss. It's what deductions exceed income by, and it offsets any income.
- Losses are applied before credits, and each loss goes to the earliest year that can use it.
- Credits of all kinds wait in one queue, oldest first, even where a newer one expires as a result.
- A credit's carryback to before the first year is refused even if all that its own year leaves is cents that were rounded off. A missing rule or a loss's carryback in the same returns is reported ahead of it.
- Credits only reduce tax. None is paid out.
- "Expired" and "available" are as of the end of the last year given, so what's left of an amount whose last year that is has expired.
- Tax is rounded once to the cent, with half a cent going up, or in a whole-dollar year once to the dollar, with 50 cents going up. The limits on losses and credits round down to the cent.
- A whole-dollar year rounds its total loss deduction and its total credits used, and not each amount's part of them. So one amount's use may have cents, and what's rounded off stays with the amounts that are last in the queue.
- Rounding up may pass a `loss_limit` or a `credit_limit` by up to 50 cents. The tax may pass the taxable income by as much: 0.60 taxed at 100% is 1.
- A whole-dollar year's balance has cents if its filed tax or its `barred_refund` does.
- A year is listed if any of its figures changes, even if its tax doesn't or it's closed. A year that a changed carryover only passes through isn't.
- The "before" table follows from the filed income, deductions and credits earned alone. So if any year is miscalculated, it shows what should have been filed, and its title says so.
- Over several amendments, what's paid for a closed year comes to its highest tax since it closed, as long as each report's `barred_refund` goes into the next history, as it does in a saved one. A year that a report doesn't list keeps the `barred_refund` that it had. Only the tax at the end of each amendment counts, however many corrections it has.
- A share isn't a year's balance. So a correction to a closed year can have a negative share, though that year yields no refund.
- A correction that changes nothing still has a share, of 0.00. The share for miscalculations is there whenever a year is miscalculated, even at 0.00.
- The order of the corrections changes nothing in the report, nor which reason a refusal gives.
- `corrections` beside a top-level `year`, `income`, `deductions` or `credits_earned` is invalid even if that field is null or empty.
- A folder, a device or a link, even a broken one, counts as an existing file for `--save-history`. No folder is made for the file.
- A refused or invalid amendment is reported ahead of any trouble with saving, and a `barred_refund` that's too large ahead of an existing file. If several are too large, the earliest year is named.
- The history is saved before the report is printed. If the report is then lost, the saved file stays.
- An income that's too high or too low, by however much, is refused with the field's name and its range.
- Balances include no interest or penalties.
- Years run from 1 to 9999 and figures up to 9 trillion, so that every total is exact. A year whose filed tax and `barred_refund` together come to more is still accepted.
