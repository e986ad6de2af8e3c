Years to amend: 2021
Net balance: nothing due
Miscalculated as filed: 2022

2021                      Filed  Corrected      Change
  Income              10,000.00  10,000.00
  Deductions          10,000.00  40,000.00  +30,000.00
  Loss for the year        0.00  30,000.00  +30,000.00
  Loss deduction           0.00       0.00
  Taxable income           0.00       0.00
  Tax before credits       0.00       0.00
  Credits used             0.00       0.00
  Tax                      0.00       0.00
  Balance: nothing due

Losses and credits before the amendment, as they should have been filed: none

Losses and credits after the amendment
  Origin     Last year   Original       Used  Expired  Available  Used in
  2021 loss       none  30,000.00  30,000.00     0.00       0.00  2022: 30,000.00
