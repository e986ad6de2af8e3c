Years to amend: 2022
Net balance: 0.22 due

2022                      Filed  Corrected  Change
  Income              50,003.00  50,004.00   +1.00
  Deductions               0.00       0.00
  Loss for the year        0.00       0.00
  Loss deduction           0.00       0.00
  Taxable income      50,003.00  50,004.00   +1.00
  Tax before credits  11,000.66  11,000.88   +0.22
  Credits used             0.00       0.00
  Tax                 11,000.66  11,000.88   +0.22
  Balance: 0.22 due

Losses and credits before the amendment: none

Losses and credits after the amendment: none
