Years to amend: 2022, 2023
Net balance: 2,000.00 due

What each correction adds to the balance
  2022: -6,000.00
  2023: +8,000.00

2022                           Filed  Corrected      Change
  Income                   50,000.00  50,000.00
  Deductions                    0.00       0.00
  Loss for the year             0.00       0.00
  Loss deduction           20,000.00       0.00  -20,000.00
  Taxable income           30,000.00  50,000.00  +20,000.00
  Tax before credits        6,000.00  10,000.00   +4,000.00
  Credit earned: research       0.00   8,000.00   +8,000.00
  Credits used                  0.00   8,000.00   +8,000.00
  Tax                       6,000.00   2,000.00   -4,000.00
  Balance: 4,000.00 refund

2023                      Filed  Corrected      Change
  Income              50,000.00  50,000.00
  Deductions          70,000.00  20,000.00  -50,000.00
  Loss for the year   20,000.00       0.00  -20,000.00
  Loss deduction           0.00       0.00
  Taxable income           0.00  30,000.00  +30,000.00
  Tax before credits       0.00   6,000.00   +6,000.00
  Credits used             0.00       0.00
  Tax                      0.00   6,000.00   +6,000.00
  Balance: 6,000.00 due

Losses and credits before the amendment
  Origin     Last year   Original       Used  Expired  Available  Used in
  2023 loss       none  20,000.00  20,000.00     0.00       0.00  2022: 20,000.00

Losses and credits after the amendment
  Origin                Last year  Original      Used  Expired  Available  Used in
  2022 research credit       2042  8,000.00  8,000.00     0.00       0.00  2022: 8,000.00
