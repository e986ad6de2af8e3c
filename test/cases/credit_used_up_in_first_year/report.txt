Years to amend: 2022
Net balance: 3,000.00 refund

2022                           Filed  Corrected     Change
  Income                   50,000.00  50,000.00
  Deductions                    0.00       0.00
  Loss for the year             0.00       0.00
  Loss deduction                0.00       0.00
  Taxable income           50,000.00  50,000.00
  Tax before credits       10,000.00  10,000.00
  Credit earned: research       0.00   3,000.00  +3,000.00
  Credits used                  0.00   3,000.00  +3,000.00
  Tax                      10,000.00   7,000.00  -3,000.00
  Balance: 3,000.00 refund

Losses and credits before the amendment: none

Losses and credits after the amendment
  Origin                Last year  Original      Used  Expired  Available  Used in
  2022 research credit       2042  3,000.00  3,000.00     0.00       0.00  2022: 3,000.00
