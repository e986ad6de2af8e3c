# Reviews

## 2027-01-06, at 7a41ff3
Two bugs were found, and neither is fixed yet.

### Bug 1: a credit is carried back before its own year has used any
With this history:

    {"rules": {"credits": {"research": [{"carry_back": 1, "expires_after": 20}]}}, "years": [
      {"year": 2022, "brackets": [{"over": 0, "rate": 0.2}], "closed_to_refunds": true, "filed": {"income": 50000, "tax": 10000}},
      {"year": 2023, "brackets": [{"over": 0, "rate": 0.2}], "filed": {"income": 50000, "tax": 10000}}]}

amend by `{"year": 2023, "credits_earned": {"research": 3000}}`.

**The right answer** is to amend 2023 alone, for a refund of 3,000.00. SPEC.md's rules are for carrying "*unused* credits into other years". 2023 has 10,000 of tax and no older credit, so it uses all 3,000 and nothing is left to carry. NOTES.md does say that each amount "goes to the earliest year that can use it", but no ticket asked for that, and README.md warned of it only for losses.

**The program** exits with 0, and says "Years to amend: 2022, 2023" and "Net balance: nothing due". 2023 uses none of its credit. All of it is spent in closed 2022, so the taxpayer loses 3,000.00. The library gives the same, and the saved history keeps it.

It shows in three more ways:
- Give 2023 as it would rightly be filed, with `"credits_earned": {"research": 3000}, "credits_used": 3000, "tax": 7000`. Amending it by `{"year": 2023, "deductions": 1000}` should refund 200.00, but is refused: "2022 was filed with credits_used 0.00, but the figures and rules give 3000.00". With `{"year": 2023, "correct_miscalculations": true}`, no year should be listed, but both are called miscalculated and **3,000.00 is billed**.
- With 2022 open, the first amendment has the right net balance, but lists 2022 too.
- With 2022 open, `{"year": 2022, "credits_earned": {"research": 3000}}` should refund 3,000.00. It's refused because the credit "is carried back to 2021", though 2022 can use it all.

### Bug 2 (minor): `"credits_earned": null` is refused
Amend examples/history.json by `{"year": 2023, "credits_earned": null}`, or by `{"year": 2023, "credits_earned": {"research": null}}`.

**The right answer** is "No year needs amendment", as it is for a null `income` or `deductions`. README.md calls all three fields "the corrected figures", and says that one that's "left out or null stays as filed".

**The program** exits with 2 and says `"credits_earned": is null`, or `"credits_earned.*": is null`. The first is refused inside `corrections` too.

### For the owner to decide
README.md or NOTES.md names each of these gaps. Each was tried, at a flat 20%, and could hurt a user.
- **A whole-dollar return that rounds up as the ticket says can be refused** (the open question in NOTES.md). A credit of 100.60 that was filed as 101 used is miscalculated, and `correct_miscalculations` bills 1.00. So is a loss deduction of 50,001 on a net income of 50,000.60, even with 90,000 of loss to draw on, where only NOTES.md's rule 5 is against it and SPEC.md isn't. That year is then listed for amendment with nothing due.
- **`correct_miscalculations` turns a mistyped bracket into a refund.** A rate of 0.02 for 0.2, on an income of 50,000, gives a refund of 9,000.00. The report does name the year as miscalculated.
- **A `barred_refund` that isn't passed on is billed again.** A closed year with 3,000 overpaid, whose tax then rises by 3,000, gets "3,000.00 due" without it. `--save-history` avoids this.
- **A loss that's carried back to a closed year is spent there.** A loss of 30,000 gave "nothing due", though the next year was open and could have refunded 6,000.00. The owner has accepted this already.

### Tried, with nothing more found
- A separate model of README.md's and NOTES.md's rules, against the built command on 4,000 random histories, each amended and then amended again from its saved file. They mixed whole-dollar and closed years, carrybacks, ties, changing rules, odd credit names and figures up to 9 trillion. All 6,726 JSON reports and saved histories agreed, and so did 652 refusals. The model took NOTES.md's order of use, so it shares bug 1.
- About 80 odd inputs: exponents, quoted and huge numbers, nulls, repeated and misspelled fields, a byte-order mark, UTF-16 and deep nesting. Credit names with line breaks and direction marks don't break the printed report.
- A history cut short, pipes, links, closed streams, the report piped back in, saving onto a link or a pipe, and 20 runs saving to one name at once, of which one succeeded.
- 9,999 whole-dollar years with a credit each and 5 corrections took 1.6 s. 100 years with 50 credits each and 100 corrections took 0.1 s, as did 20,000 credits in each of two years.
- The library from another project, with a report sent through JSON and then filed.
