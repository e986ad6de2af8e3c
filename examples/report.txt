Years to amend: 2021, 2022, 2023, 2025
Net balance: 1,600.00 refund

2021                      Filed   Corrected      Change
  Income              50,000.00   50,000.00
  Deductions          80,000.00  120,000.00  +40,000.00
  Loss for the year   30,000.00   70,000.00  +40,000.00
  Loss deduction           0.00        0.00
  Taxable income           0.00        0.00
  Tax before credits       0.00        0.00
  Credits used             0.00        0.00
  Tax                      0.00        0.00
  Balance: nothing due

2022                      Filed  Corrected      Change
  Income              70,000.00  70,000.00
  Deductions          20,000.00  20,000.00
  Loss for the year        0.00       0.00
  Loss deduction      30,000.00  40,000.00  +10,000.00
  Taxable income      20,000.00  10,000.00  -10,000.00
  Tax before credits   2,000.00   1,000.00   -1,000.00
  Credits used             0.00       0.00
  Tax                  2,000.00   1,000.00   -1,000.00
  Balance: nothing due (the year is closed, so 1,000.00 overpaid isn't refunded)

2023                           Filed  Corrected      Change
  Income                   60,000.00  60,000.00
  Deductions               20,000.00  20,000.00
  Loss for the year             0.00       0.00
  Loss deduction                0.00  30,000.00  +30,000.00
  Taxable income           40,000.00  10,000.00  -30,000.00
  Tax before credits        4,000.00   1,000.00   -3,000.00
  Credit earned: research   9,000.00   9,000.00
  Credits used              4,000.00   1,000.00   -3,000.00
  Tax                           0.00       0.00
  Balance: nothing due

2025                      Filed  Corrected     Change
  Income              70,000.00  70,000.00
  Deductions          20,000.00  20,000.00
  Loss for the year        0.00       0.00
  Loss deduction           0.00       0.00
  Taxable income      50,000.00  50,000.00
  Tax before credits   5,600.00   5,600.00
  Credits used         4,000.00   5,600.00  +1,600.00
  Tax                  1,600.00       0.00  -1,600.00
  Balance: 1,600.00 refund

Losses and credits before the amendment
  Origin                Last year   Original       Used  Expired  Available  Used in
  2021 loss                  none  30,000.00  30,000.00     0.00       0.00  2022: 30,000.00
  2023 research credit       2025   9,000.00   9,000.00     0.00       0.00  2023: 4,000.00; 2024: 1,000.00; 2025: 4,000.00

Losses and credits after the amendment
  Origin                Last year   Original       Used   Expired  Available  Used in
  2021 loss                  none  70,000.00  70,000.00      0.00       0.00  2022: 40,000.00; 2023: 30,000.00
  2023 research credit       2025   9,000.00   7,600.00  1,400.00       0.00  2023: 1,000.00; 2024: 1,000.00; 2025: 5,600.00
