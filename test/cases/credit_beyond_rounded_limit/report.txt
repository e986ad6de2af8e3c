Years to amend: 2021, 2022, 2023
Net balance: 11,000.00 refund

2021                      Filed  Corrected     Change
  Income              20,000.00  20,000.00
  Deductions               0.00       0.00
  Loss for the year        0.00       0.00
  Loss deduction           0.00       0.00
  Taxable income      20,000.00  20,000.00
  Tax before credits   4,000.00   4,000.00
  Credits used             0.00   4,000.00  +4,000.00
  Tax                  4,000.00       0.00  -4,000.00
  Balance: nothing due (the year is closed, so 4,000.00 overpaid isn't refunded)

2022                      Filed  Corrected     Change
  Income              30,000.00  30,000.00
  Deductions               0.00       0.00
  Loss for the year        0.00       0.00
  Loss deduction           0.00       0.00
  Taxable income      30,000.00  30,000.00
  Tax before credits   6,000.00   6,000.00
  Credits used             0.00   3,499.00  +3,499.00
  Tax                  6,000.00   2,501.00  -3,499.00
  Balance: 3,499.00 refund

2023                           Filed  Corrected      Change
  Income                   50,003.00  50,003.00
  Deductions                    0.00       0.00
  Loss for the year             0.00       0.00
  Loss deduction                0.00       0.00
  Taxable income           50,003.00  50,003.00
  Tax before credits       10,001.00  10,001.00
  Credit earned: research       0.00  15,000.00  +15,000.00
  Credits used                  0.00   7,501.00   +7,501.00
  Tax                      10,001.00   2,500.00   -7,501.00
  Balance: 7,501.00 refund

Losses and credits before the amendment: none

Losses and credits after the amendment
  Origin                Last year   Original       Used  Expired  Available  Used in
  2023 research credit       2043  15,000.00  15,000.00     0.00       0.00  2021: 4,000.00; 2022: 3,499.00; 2023: 7,501.00
