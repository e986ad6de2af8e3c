Years to amend: 2022, 2023
Net balance: 13,000.00 refund

2022                           Filed  Corrected      Change
  Income                   50,000.00  50,000.00
  Deductions                    0.00       0.00
  Loss for the year             0.00       0.00
  Loss deduction                0.00       0.00
  Taxable income           50,000.00  50,000.00
  Tax before credits       10,000.00  10,000.00
  Credit earned: research       0.00   6,000.00   +6,000.00
  Credit earned: solar          0.00   6,000.00   +6,000.00
  Credit earned: wind           0.00   6,000.00   +6,000.00
  Credits used                  0.00  10,000.00  +10,000.00
  Tax                      10,000.00       0.00  -10,000.00
  Balance: 10,000.00 refund

2023                      Filed  Corrected     Change
  Income              15,000.00  15,000.00
  Deductions               0.00       0.00
  Loss for the year        0.00       0.00
  Loss deduction           0.00       0.00
  Taxable income      15,000.00  15,000.00
  Tax before credits   3,000.00   3,000.00
  Credits used             0.00   3,000.00  +3,000.00
  Tax                  3,000.00       0.00  -3,000.00
  Balance: 3,000.00 refund

Losses and credits before the amendment: none

Losses and credits after the amendment
  Origin                Last year  Original      Used  Expired  Available  Used in
  2022 wind credit           2023  6,000.00  6,000.00     0.00       0.00  2022: 6,000.00
  2022 research credit       2027  6,000.00  6,000.00     0.00       0.00  2022: 4,000.00; 2023: 2,000.00
  2022 solar credit          2027  6,000.00  1,000.00     0.00   5,000.00  2023: 1,000.00
