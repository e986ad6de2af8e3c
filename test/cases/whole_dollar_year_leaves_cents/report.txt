Years to amend: 2021, 2022, 2023
Net balance: 2,200.09 refund

2021                      Filed  Corrected      Change
  Income              30,000.00  30,000.00
  Deductions          30,000.00  40,000.40  +10,000.40
  Loss for the year        0.00  10,000.40  +10,000.40
  Loss deduction           0.00       0.00
  Taxable income           0.00       0.00
  Tax before credits       0.00       0.00
  Credits used             0.00       0.00
  Tax                      0.00       0.00
  Balance: nothing due

2022                      Filed  Corrected      Change
  Income              40,003.00  40,003.00
  Deductions               0.00       0.00
  Loss for the year        0.00       0.00
  Loss deduction           0.00  10,000.00  +10,000.00
  Taxable income      40,003.00  30,003.00  -10,000.00
  Tax before credits   7,481.00   5,281.00   -2,200.00
  Credits used             0.00       0.00
  Tax                  7,481.00   5,281.00   -2,200.00
  Balance: 2,200.00 refund

2023                      Filed  Corrected  Change
  Income              40,003.00  40,003.00
  Deductions               0.00       0.00
  Loss for the year        0.00       0.00
  Loss deduction           0.00       0.40   +0.40
  Taxable income      40,003.00  40,002.60   -0.40
  Tax before credits   7,480.66   7,480.57   -0.09
  Credits used             0.00       0.00
  Tax                  7,480.66   7,480.57   -0.09
  Balance: 0.09 refund

Losses and credits before the amendment: none

Losses and credits after the amendment
  Origin     Last year   Original       Used  Expired  Available  Used in
  2021 loss       2041  10,000.40  10,000.40     0.00       0.00  2022: 10,000.00; 2023: 0.40
