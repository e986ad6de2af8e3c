Years to amend: 2021, 2022
Net balance: 1,000.00 refund

2021                      Filed  Corrected     Change
  Income              10,000.00  10,000.00
  Deductions          40,000.00  45,000.00  +5,000.00
  Loss for the year   30,000.00  35,000.00  +5,000.00
  Loss deduction           0.00       0.00
  Taxable income           0.00       0.00
  Tax before credits       0.00       0.00
  Credits used             0.00       0.00
  Tax                      0.00       0.00
  Balance: nothing due

2022                      Filed  Corrected     Change
  Income              50,000.00  50,000.00
  Deductions               0.00       0.00
  Loss for the year        0.00       0.00
  Loss deduction      30,000.00  35,000.00  +5,000.00
  Taxable income      20,000.00  15,000.00  -5,000.00
  Tax before credits   4,000.00   3,000.00  -1,000.00
  Credits used             0.00       0.00
  Tax                  4,000.00   3,000.00  -1,000.00
  Balance: 1,000.00 refund

Losses and credits before the amendment
  Origin     Last year   Original       Used  Expired  Available  Used in
  2021 loss       none  30,000.00  30,000.00     0.00       0.00  2022: 30,000.00

Losses and credits after the amendment
  Origin     Last year   Original       Used  Expired  Available  Used in
  2021 loss       none  35,000.00  35,000.00     0.00       0.00  2022: 35,000.00
