Years to amend: 2021, 2023, 2024
Net balance: 6,300.00 refund

2021                       Filed   Corrected      Change
  Income               40,000.00   40,000.00
  Deductions          100,000.00  130,000.00  +30,000.00
  Loss for the year    60,000.00   90,000.00  +30,000.00
  Loss deduction            0.00        0.00
  Taxable income            0.00        0.00
  Tax before credits        0.00        0.00
  Credits used              0.00        0.00
  Tax                       0.00        0.00
  Balance: nothing due

2023                      Filed  Corrected      Change
  Income              50,003.00  50,003.00
  Deductions               0.00       0.00
  Loss for the year        0.00       0.00
  Loss deduction      19,999.00  40,002.00  +20,003.00
  Taxable income      30,004.00  10,001.00  -20,003.00
  Tax before credits   6,301.00   2,100.00   -4,201.00
  Credits used             0.00       0.00
  Tax                  6,301.00   2,100.00   -4,201.00
  Balance: 4,201.00 refund

2024                      Filed  Corrected     Change
  Income              70,007.00  70,007.00
  Deductions               0.00       0.00
  Loss for the year        0.00       0.00
  Loss deduction           0.00   9,997.00  +9,997.00
  Taxable income      70,007.00  60,010.00  -9,997.00
  Tax before credits  14,701.00  12,602.00  -2,099.00
  Credits used             0.00       0.00
  Tax                 14,701.00  12,602.00  -2,099.00
  Balance: 2,099.00 refund

Losses and credits before the amendment
  Origin     Last year   Original       Used  Expired  Available  Used in
  2021 loss       none  60,000.00  60,000.00     0.00       0.00  2022: 40,001.00; 2023: 19,999.00

Losses and credits after the amendment
  Origin     Last year   Original       Used  Expired  Available  Used in
  2021 loss       none  90,000.00  90,000.00     0.00       0.00  2022: 40,001.00; 2023: 40,002.00; 2024: 9,997.00
