Years to amend: 2022, 2023
Net balance: 16,000.00 refund

2022                      Filed  Corrected      Change
  Income              50,000.00  50,000.00
  Deductions               0.00  80,000.00  +80,000.00
  Loss for the year        0.00  30,000.00  +30,000.00
  Loss deduction           0.00       0.00
  Taxable income      50,000.00       0.00  -50,000.00
  Tax before credits  10,000.00       0.00  -10,000.00
  Credits used             0.00       0.00
  Tax                 10,000.00       0.00  -10,000.00
  Balance: 10,000.00 refund

2023                      Filed  Corrected      Change
  Income              50,000.00  50,000.00
  Deductions               0.00       0.00
  Loss for the year        0.00       0.00
  Loss deduction           0.00  30,000.00  +30,000.00
  Taxable income      50,000.00  20,000.00  -30,000.00
  Tax before credits  10,000.00   4,000.00   -6,000.00
  Credits used             0.00       0.00
  Tax                 10,000.00   4,000.00   -6,000.00
  Balance: 6,000.00 refund

Losses and credits before the amendment
  Origin             Last year  Original      Used  Expired  Available  Used in
  2020 solar credit       2021  9,000.00  9,000.00     0.00       0.00  2020: 9,000.00

Losses and credits after the amendment
  Origin             Last year   Original       Used  Expired  Available  Used in
  2022 loss               2042  30,000.00  30,000.00     0.00       0.00  2023: 30,000.00
  2020 solar credit       2021   9,000.00   9,000.00     0.00       0.00  2020: 9,000.00
