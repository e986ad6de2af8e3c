# Reviews

## 2027-01-06, at 7a41ff3
Two bugs were found. Both have since been fixed, and the owner has answered the open question: a whole-dollar year never rounds up past what there is.

### Bug 1: a credit is carried back before its own year has used any
With this history:

    {"rules": {"credits": {"research": [{"carry_back": 1, "expires_after": 20}]}}, "years": [
      {"year": 2022, "brackets": [{"over": 0, "rate": 0.2}], "closed_to_refunds": true, "filed": {"income": 50000, "tax": 10000}},
      {"year": 2023, "brackets": [{"over": 0, "rate": 0.2}], "filed": {"income": 50000, "tax": 10000}}]}

amend by `{"year": 2023, "credits_earned": {"research": 3000}}`.

**The right answer** is to amend 2023 alone, for a refund of 3,000.00. SPEC.md's rules are for carrying "*unused* credits into other years". 2023 has 10,000 of tax and no older credit, so it uses all 3,000 and nothing is left to carry. NOTES.md does say that each amount "goes to the earliest year that can use it", but no ticket asked for that, and README.md warned of it only for losses.

**The program** exits with 0, and says "Years to amend: 2022, 2023" and "Net balance: nothing due". 2023 uses none of its credit. All of it is spent in closed 2022, so the taxpayer loses 3,000.00. The library gives the same, and the saved history keeps it.

It shows in three more ways:
- Give 2023 as it would rightly be filed, with `"credits_earned": {"research": 3000}, "credits_used": 3000, "tax": 7000`. Amending it by `{"year": 2023, "deductions": 1000}` should refund 200.00, but is refused: "2022 was filed with credits_used 0.00, but the figures and rules give 3000.00". With `{"year": 2023, "correct_miscalculations": true}`, no year should be listed, but both are called miscalculated and **3,000.00 is billed**.
- With 2022 open, the first amendment has the right net balance, but lists 2022 too.
- With 2022 open, `{"year": 2022, "credits_earned": {"research": 3000}}` should refund 3,000.00. It's refused because the credit "is carried back to 2021", though 2022 can use it all.

### Bug 2 (minor): `"credits_earned": null` is refused
Amend examples/history.json by `{"year": 2023, "credits_earned": null}`, or by `{"year": 2023, "credits_earned": {"research": null}}`.

**The right answer** is "No year needs amendment", as it is for a null `income` or `deductions`. README.md calls all three fields "the corrected figures", and says that one that's "left out or null stays as filed".

**The program** exits with 2 and says `"credits_earned": is null`, or `"credits_earned.*": is null`. The first is refused inside `corrections` too.

### For the owner to decide
README.md or NOTES.md names each of these gaps. Each was tried, at a flat 20%, and could hurt a user.
- **A whole-dollar return that rounds up as the ticket says can be refused** (the open question in NOTES.md). A credit of 100.60 that was filed as 101 used is miscalculated, and `correct_miscalculations` bills 1.00. So is a loss deduction of 50,001 on a net income of 50,000.60, even with 90,000 of loss to draw on, where only NOTES.md's rule 5 is against it and SPEC.md isn't. That year is then listed for amendment with nothing due.
- **`correct_miscalculations` turns a mistyped bracket into a refund.** A rate of 0.02 for 0.2, on an income of 50,000, gives a refund of 9,000.00. The report does name the year as miscalculated.
- **A `barred_refund` that isn't passed on is billed again.** A closed year with 3,000 overpaid, whose tax then rises by 3,000, gets "3,000.00 due" without it. `--save-history` avoids this.
- **A loss that's carried back to a closed year is spent there.** A loss of 30,000 gave "nothing due", though the next year was open and could have refunded 6,000.00. The owner has accepted this already.

### Tried, with nothing more found
- A separate model of README.md's and NOTES.md's rules, against the built command on 4,000 random histories, each amended and then amended again from its saved file. They mixed whole-dollar and closed years, carrybacks, ties, changing rules, odd credit names and figures up to 9 trillion. All 6,726 JSON reports and saved histories agreed, and so did 652 refusals. The model took NOTES.md's order of use, so it shares bug 1.
- About 80 odd inputs: exponents, quoted and huge numbers, nulls, repeated and misspelled fields, a byte-order mark, UTF-16 and deep nesting. Credit names with line breaks and direction marks don't break the printed report.
- A history cut short, pipes, links, closed streams, the report piped back in, saving onto a link or a pipe, and 20 runs saving to one name at once, of which one succeeded.
- 9,999 whole-dollar years with a credit each and 5 corrections took 1.6 s. 100 years with 50 credits each and 100 corrections took 0.1 s, as did 20,000 credits in each of two years.
- The library from another project, with a report sent through JSON and then filed.

## 2027-01-06, second review, at 1a2cb20
No new bug was found. The code is the same as in the review above, so its two bugs were still open.

### For the owner to decide
These are named gaps that the review above didn't list. Each was tried, at a flat 20%.
- **A credit can expire unused while a long-lived one is spent.** 2022 has 10,000 of tax, covered by a 2021 credit that lasts until 2041. A forgotten 2,000 credit that's good for 2022 alone then gives "nothing due", and all of it expires. Using it first would have refunded 2,000.00 in 2023. The owner has accepted this already.
- **Income that moves between two closed years is taxed twice.** Moving 20,000 from 2022 to 2023 in one amendment gives "4,000.00 due", with 4,000.00 overpaid in 2022. The owner has accepted this too.
- **Cents that are rounded off can make a later year miscalculated.** A loss of 1,000.40 is deducted as 1,000 in a whole-dollar year. If the next year is in cents and didn't deduct the 0.40, amendments are refused, and `correct_miscalculations` lists that year for a refund of 0.08. It follows from the ticket, but is the kind of amendment that the ticket wanted to end.
- **A rule whose `expires_after` was forgotten never expires.** A 3,000 credit from 2000 was used in 2022, so 7,000.00 was billed for 10,000 of new tax. The filed lines can't show the slip if the credit was never used. The only sign is "none" under "Last year".
- **`skip_earlier_years` can turn a spent carryback into a refund.** 20,000 of a 30,000 loss went to years before the first, and the next year rightly deducted 10,000. That history is refused, and the way to describe it is to add the earlier years. With `correct_miscalculations` as well, 4,000.00 is refunded. The report names the year as miscalculated, but doesn't say that earlier years were skipped.
- **Exit code 3 may or may not leave a saved history.** With the report sent to a full disk, the file stays, and the same command then exits with 2. Running it without `--save-history` gets the report back.

### Tried, with nothing found
- The printed report, which the review above didn't compare with a model. Every line of 6,000 reports agreed with a separate layout of the same report's JSON. They came from 2,000 random histories, each amended three times in a row.
- On those histories, three checks that need no model of the tax rules. Up to five corrections made one at a time ended with the same returns and carryovers as together, and never cost less. Undoing an amendment restored the carryovers, and the two balances added up to the change in barred refunds. With carrybacks turned off, 1,742 histories cut in two, with the first part's remainders as `brought_forward`, were accepted with no year listed.
- About 2,900 inputs that put odd values in each field of a history and of both forms of amendment, or an unknown or repeated name in each object. None panicked, and no figure was rounded or misread. README.md's way of waiving a carryback works.
- About 30 command lines: saving through a linked folder, to long and non-UTF-8 names, and under limits on file size and open files. A failed sync or rename gave exit code 3, no report and no file.
- Ctrl-C, SIGTERM and SIGKILL in the middle of saving 15 MB. FILE was never there, but a hidden `.FILE.….saving~` stayed in the folder until the next save to that name removed it.
- Other large inputs, each in under a second and each saved and read back: one loss used over 9,998 years, 2,000 brackets in each of 100 years, 9,899 amounts brought forward under 9,999 rules, 1,000 corrections on 1,000 years, and 50,000 kinds of credit.
- The library, with credits given in another order, two reports filed one after the other, and a report's JSON with altered carryovers, which was refused.
