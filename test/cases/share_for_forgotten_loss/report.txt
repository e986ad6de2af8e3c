Years to amend: 2022, 2023
Net balance: 5,000.00 refund
Miscalculated as filed: 2022

What each correction adds to the balance
  Miscalculations: -6,000.00
  2022: 0.00
  2023: +1,000.00

2022                      Filed  Corrected      Change
  Income              50,000.00  50,000.00
  Deductions               0.00       0.00
  Loss for the year        0.00       0.00
  Loss deduction           0.00  30,000.00  +30,000.00
  Taxable income      50,000.00  20,000.00  -30,000.00
  Tax before credits  10,000.00   4,000.00   -6,000.00
  Credits used             0.00       0.00
  Tax                 10,000.00   4,000.00   -6,000.00
  Balance: 6,000.00 refund

2023                      Filed  Corrected     Change
  Income              40,000.00  45,000.00  +5,000.00
  Deductions               0.00       0.00
  Loss for the year        0.00       0.00
  Loss deduction           0.00       0.00
  Taxable income      40,000.00  45,000.00  +5,000.00
  Tax before credits   8,000.00   9,000.00  +1,000.00
  Credits used             0.00       0.00
  Tax                  8,000.00   9,000.00  +1,000.00
  Balance: 1,000.00 due

Losses and credits before the amendment, as they should have been filed
  Origin     Last year   Original       Used  Expired  Available  Used in
  2021 loss       none  30,000.00  30,000.00     0.00       0.00  2022: 30,000.00

Losses and credits after the amendment
  Origin     Last year   Original       Used  Expired  Available  Used in
  2021 loss       none  30,000.00  30,000.00     0.00       0.00  2022: 30,000.00
