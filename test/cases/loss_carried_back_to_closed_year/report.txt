Years to amend: 2020, 2021, 2022
Net balance: 12,000.00 refund

2020                        Filed  Corrected      Change
  Income                50,000.00  50,000.00
  Deductions                 0.00       0.00
  Loss for the year          0.00       0.00
  Loss deduction             0.00  30,000.00  +30,000.00
  Taxable income        50,000.00  20,000.00  -30,000.00
  Tax before credits    10,000.00   4,000.00   -6,000.00
  Credit earned: solar   9,000.00   9,000.00
  Credits used           9,000.00   4,000.00   -5,000.00
  Tax                    1,000.00       0.00   -1,000.00
  Balance: nothing due (the year is closed, so 1,000.00 overpaid isn't refunded)

2021                      Filed  Corrected     Change
  Income              10,000.00  10,000.00
  Deductions               0.00       0.00
  Loss for the year        0.00       0.00
  Loss deduction           0.00       0.00
  Taxable income      10,000.00  10,000.00
  Tax before credits   2,000.00   2,000.00
  Credits used             0.00   2,000.00  +2,000.00
  Tax                  2,000.00       0.00  -2,000.00
  Balance: 2,000.00 refund

2022                      Filed  Corrected      Change
  Income              50,000.00  50,000.00
  Deductions               0.00  80,000.00  +80,000.00
  Loss for the year        0.00  30,000.00  +30,000.00
  Loss deduction           0.00       0.00
  Taxable income      50,000.00       0.00  -50,000.00
  Tax before credits  10,000.00       0.00  -10,000.00
  Credits used             0.00       0.00
  Tax                 10,000.00       0.00  -10,000.00
  Balance: 10,000.00 refund

Losses and credits before the amendment
  Origin             Last year  Original      Used  Expired  Available  Used in
  2020 solar credit       2021  9,000.00  9,000.00     0.00       0.00  2020: 9,000.00

Losses and credits after the amendment
  Origin             Last year   Original       Used   Expired  Available  Used in
  2022 loss               2042  30,000.00  30,000.00      0.00       0.00  2020: 30,000.00
  2020 solar credit       2021   9,000.00   6,000.00  3,000.00       0.00  2020: 4,000.00; 2021: 2,000.00
