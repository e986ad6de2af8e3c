Years to amend: 2022, 2023, 2024
Net balance: 2.00 due

What each correction adds to the balance
  2022: +1.00
  2023: 0.00
  2024: +1.00

2022                      Filed  Corrected  Change
  Income              10,000.00  10,005.00   +5.00
  Deductions               0.00       0.00
  Loss for the year        0.00       0.00
  Loss deduction           0.00       0.00
  Taxable income      10,000.00  10,005.00   +5.00
  Tax before credits   1,000.00   1,001.00   +1.00
  Credits used             0.00       0.00
  Tax                  1,000.00   1,001.00   +1.00
  Balance: 1.00 due

2023                      Filed  Corrected  Change
  Income              10,000.00  10,004.96   +4.96
  Deductions               0.00       0.00
  Loss for the year        0.00       0.00
  Loss deduction           0.00       0.00
  Taxable income      10,000.00  10,004.96   +4.96
  Tax before credits   1,000.00   1,000.00
  Credits used             0.00       0.00
  Tax                  1,000.00   1,000.00
  Balance: nothing due

2024                      Filed  Corrected  Change
  Income              10,000.00  10,006.00   +6.00
  Deductions               0.00       0.00
  Loss for the year        0.00       0.00
  Loss deduction           0.00       0.00
  Taxable income      10,000.00  10,006.00   +6.00
  Tax before credits   1,000.00   1,001.00   +1.00
  Credits used             0.00       0.00
  Tax                  1,000.00   1,001.00   +1.00
  Balance: 1.00 due

Losses and credits before the amendment: none

Losses and credits after the amendment: none
