Years to amend: 2021, 2022
Net balance: 100.00 due
Miscalculated as filed: 2021

2021                      Filed  Corrected   Change
  Income              10,000.00  10,000.00
  Deductions               0.00       0.00
  Loss for the year        0.00       0.00
  Loss deduction           0.00       0.00
  Taxable income      10,000.00  10,000.00
  Tax before credits   2,100.00   2,000.00  -100.00
  Credits used             0.00       0.00
  Tax                  2,100.00   2,000.00  -100.00
  Balance: 100.00 refund

2022                      Filed  Corrected     Change
  Income              50,000.00  51,000.00  +1,000.00
  Deductions               0.00       0.00
  Loss for the year        0.00       0.00
  Loss deduction           0.00       0.00
  Taxable income      50,000.00  51,000.00  +1,000.00
  Tax before credits  10,000.00  10,200.00    +200.00
  Credits used             0.00       0.00
  Tax                 10,000.00  10,200.00    +200.00
  Balance: 200.00 due

Losses and credits before the amendment, as they should have been filed: none

Losses and credits after the amendment: none
