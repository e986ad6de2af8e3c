Years to amend: 2022, 2023
Net balance: 2,000.00 refund

2022                      Filed  Corrected      Change
  Income              50,000.00  50,000.00
  Deductions               0.00  20,000.00  +20,000.00
  Loss for the year        0.00       0.00
  Loss deduction      50,000.00  30,000.00  -20,000.00
  Taxable income           0.00       0.00
  Tax before credits       0.00       0.00
  Credits used             0.00       0.00
  Tax                      0.00       0.00
  Balance: nothing due

2023                      Filed  Corrected      Change
  Income              50,000.00  50,000.00
  Deductions               0.00       0.00
  Loss for the year        0.00       0.00
  Loss deduction      15,000.00  25,000.00  +10,000.00
  Taxable income      35,000.00  25,000.00  -10,000.00
  Tax before credits   7,000.00   5,000.00   -2,000.00
  Credits used             0.00       0.00
  Tax                  7,000.00   5,000.00   -2,000.00
  Balance: 2,000.00 refund

Losses and credits before the amendment
  Origin     Last year   Original       Used   Expired  Available  Used in
  2015 loss       2020   7,000.00       0.00  7,000.00       0.00
  2017 loss       2022  40,000.00  40,000.00      0.00       0.00  2022: 40,000.00
  2019 loss       none  25,000.00  25,000.00      0.00       0.00  2022: 10,000.00; 2023: 15,000.00

Losses and credits after the amendment
  Origin     Last year   Original       Used    Expired  Available  Used in
  2015 loss       2020   7,000.00       0.00   7,000.00       0.00
  2017 loss       2022  40,000.00  30,000.00  10,000.00       0.00  2022: 30,000.00
  2019 loss       none  25,000.00  25,000.00       0.00       0.00  2023: 25,000.00
