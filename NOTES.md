# Notes

## Open questions
None.

## Rules that must always hold
1. Every loss or credit is used, expired or still available, and those parts add up to its original amount.
2. No amount is used while an older one that the same year could use has something left. What a credit's own year uses isn't there for an earlier year.
3. No amount is used after it expires, or further back than its rule allows, and none expires early.
4. A year closed to refunds yields none, and closing it changes no figure or carryover in any year.
5. A year uses all the losses and credits that it can, but never more than its income or its tax. No credit is carried back while its own year could use more of it, apart from cents that rounding keeps a whole-dollar year from using.
6. A year is listed exactly when a figure on its return changes, even if its tax doesn't or it's closed. An open year's balance is the change in its tax.
7. The ripple runs to its end. Once the corrected returns are filed, as they are in a saved history, no year is miscalculated, and the same amendment is accepted and changes nothing.
8. A report names every miscalculated year, and no other. When it names none, its "before" table agrees with every return as it was filed.
9. The corrections' shares add up to the net balance exactly.
10. In whatever order the corrections are given, the returns and carryovers end up as if they'd been amended one at a time, and the net balance is never more. One of those steps may be refused for a credit's carryback to before the first year, though the whole is accepted.
11. An existing file is never replaced or changed, and a history that couldn't be saved leaves no report and no file.
12. In a whole-dollar year, the corrected loss deduction, credits used and tax never have cents.
13. A null figure in a correction gives the same answer as leaving it out.

## Other rules
These are the ones that neither SPEC.md nor README.md gives.

### Losses, credits and balances
- There's one kind of loss. It's what deductions exceed income by, and it offsets any income.
- Credits only reduce tax. None is paid out.
- "Expired" and "available" are as of the end of the last year given, so what's left of an amount whose last year that is has expired.
- A closed year's lost refund isn't set against another year's tax.
- Balances include no interest or penalties.
- A share isn't a year's balance. So a correction to a closed year can have a negative share, though that year yields no refund.
- A share is listed even if it's 0.00, as it is for a correction that changes nothing.

### Rounding
- In a year that takes cents, tax is rounded once to the cent, with half a cent going up. The limits on losses and credits round down to the cent.
- A whole-dollar year rounds its total loss deduction and its total credits used, and not each amount's part of them. So one amount's use may have cents, and what's rounded off stays with the amounts that are last in the queue.
- A whole-dollar year's tax may pass its taxable income by up to 50 cents: 0.60 taxed at 100% is 1.
- A whole-dollar year's balance has cents if its filed tax or its `barred_refund` does.

### Refusals
- A credit's carryback to before the first year is refused even if all that its own year leaves is cents that were rounded off. A missing rule or a loss's carryback in the same returns is reported ahead of it.
- `corrections` beside a top-level `year`, `income`, `deductions` or `credits_earned` is invalid even if that field is null or empty.
- An income that's too high or too low, by however much, is refused with the field's name and its range.

### Saving
- A folder, a device or a link, even a broken one, counts as an existing file for `--save-history`. No folder is made for the file.
- A refused or invalid amendment is reported ahead of any trouble with saving, and a `barred_refund` that's too large ahead of an existing file. If several are too large, the earliest year is named.
- If the report is lost after the history was saved, the saved file stays.
