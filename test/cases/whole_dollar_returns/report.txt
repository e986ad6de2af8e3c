Years to amend: 2022
Net balance: 881.00 refund

2022                      Filed  Corrected     Change
  Income              50,003.00  50,003.00
  Deductions               0.00   4,001.00  +4,001.00
  Loss for the year        0.00       0.00
  Loss deduction           0.00       0.00
  Taxable income      50,003.00  46,002.00  -4,001.00
  Tax before credits  11,001.00  10,120.00    -881.00
  Credits used             0.00       0.00
  Tax                 11,001.00  10,120.00    -881.00
  Balance: 881.00 refund

Losses and credits before the amendment: none

Losses and credits after the amendment: none
