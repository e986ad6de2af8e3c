Years to amend: 2023, 2024
Net balance: 6,300.00 refund

2023                      Filed  Corrected      Change
  Income              50,003.00  20,001.00  -30,002.00
  Deductions               0.00       0.00
  Loss for the year        0.00       0.00
  Loss deduction      19,999.00  16,001.00   -3,998.00
  Taxable income      30,004.00   4,000.00  -26,004.00
  Tax before credits   6,301.00     840.00   -5,461.00
  Credits used             0.00       0.00
  Tax                  6,301.00     840.00   -5,461.00
  Balance: 5,461.00 refund

2024                      Filed  Corrected     Change
  Income              70,007.00  70,007.00
  Deductions               0.00       0.00
  Loss for the year        0.00       0.00
  Loss deduction           0.00   3,998.00  +3,998.00
  Taxable income      70,007.00  66,009.00  -3,998.00
  Tax before credits  14,701.00  13,862.00    -839.00
  Credits used             0.00       0.00
  Tax                 14,701.00  13,862.00    -839.00
  Balance: 839.00 refund

Losses and credits before the amendment
  Origin     Last year   Original       Used  Expired  Available  Used in
  2021 loss       none  60,000.00  60,000.00     0.00       0.00  2022: 40,001.00; 2023: 19,999.00

Losses and credits after the amendment
  Origin     Last year   Original       Used  Expired  Available  Used in
  2021 loss       none  60,000.00  60,000.00     0.00       0.00  2022: 40,001.00; 2023: 16,001.00; 2024: 3,998.00
