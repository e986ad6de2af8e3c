Years to amend: 2023
Net balance: 200.00 refund

2023                           Filed  Corrected     Change
  Income                   50,000.00  50,000.00
  Deductions                    0.00   1,000.00  +1,000.00
  Loss for the year             0.00       0.00
  Loss deduction                0.00       0.00
  Taxable income           50,000.00  49,000.00  -1,000.00
  Tax before credits       10,000.00   9,800.00    -200.00
  Credit earned: research   3,000.00   3,000.00
  Credits used              3,000.00   3,000.00
  Tax                       7,000.00   6,800.00    -200.00
  Balance: 200.00 refund

Losses and credits before the amendment
  Origin                Last year  Original      Used  Expired  Available  Used in
  2023 research credit       2043  3,000.00  3,000.00     0.00       0.00  2023: 3,000.00

Losses and credits after the amendment
  Origin                Last year  Original      Used  Expired  Available  Used in
  2023 research credit       2043  3,000.00  3,000.00     0.00       0.00  2023: 3,000.00
