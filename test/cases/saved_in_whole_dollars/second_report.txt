Years to amend: 2024
Net balance: 211.00 refund

2024                      Filed  Corrected     Change
  Income              70,007.00  70,007.00
  Deductions               0.00   1,003.00  +1,003.00
  Loss for the year        0.00       0.00
  Loss deduction       3,998.00   3,998.00
  Taxable income      66,009.00  65,006.00  -1,003.00
  Tax before credits  13,862.00  13,651.00    -211.00
  Credits used             0.00       0.00
  Tax                 13,862.00  13,651.00    -211.00
  Balance: 211.00 refund

Losses and credits before the amendment
  Origin     Last year   Original       Used  Expired  Available  Used in
  2021 loss       none  60,000.00  60,000.00     0.00       0.00  2022: 40,001.00; 2023: 16,001.00; 2024: 3,998.00

Losses and credits after the amendment
  Origin     Last year   Original       Used  Expired  Available  Used in
  2021 loss       none  60,000.00  60,000.00     0.00       0.00  2022: 40,001.00; 2023: 16,001.00; 2024: 3,998.00
