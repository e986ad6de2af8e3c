Years to amend: 2021, 2022, 2023, 2024
Net balance: 800.00 refund

What each correction adds to the balance
  2021: 0.00
  2022: 0.00
  2023: -800.00

2021                      Filed  Corrected     Change
  Income              40,000.00  40,000.00
  Deductions          50,000.00  58,000.00  +8,000.00
  Loss for the year   10,000.00  18,000.00  +8,000.00
  Loss deduction           0.00       0.00
  Taxable income           0.00       0.00
  Tax before credits       0.00       0.00
  Credits used             0.00       0.00
  Tax                      0.00       0.00
  Balance: nothing due

2022                      Filed  Corrected      Change
  Income              80,000.00  80,000.00
  Deductions          20,000.00  28,000.00   +8,000.00
  Loss for the year        0.00       0.00
  Loss deduction      10,000.00  18,000.00   +8,000.00
  Taxable income      50,000.00  34,000.00  -16,000.00
  Tax before credits   6,500.00   3,400.00   -3,100.00
  Credits used             0.00       0.00
  Tax                  6,500.00   3,400.00   -3,100.00
  Balance: nothing due (the year is closed, so 3,100.00 overpaid isn't refunded)

2023                           Filed  Corrected     Change
  Income                   60,000.00  60,000.00
  Deductions               20,000.00  28,000.00  +8,000.00
  Loss for the year             0.00       0.00
  Loss deduction                0.00       0.00
  Taxable income           40,000.00  32,000.00  -8,000.00
  Tax before credits        4,000.00   3,200.00    -800.00
  Credit earned: research   6,000.00   6,000.00
  Credits used              4,000.00   3,200.00    -800.00
  Tax                           0.00       0.00
  Balance: nothing due

2024                      Filed  Corrected   Change
  Income              70,000.00  70,000.00
  Deductions          20,000.00  20,000.00
  Loss for the year        0.00       0.00
  Loss deduction           0.00       0.00
  Taxable income      50,000.00  50,000.00
  Tax before credits   6,500.00   6,500.00
  Credits used         2,000.00   2,800.00  +800.00
  Tax                  4,500.00   3,700.00  -800.00
  Balance: 800.00 refund

Losses and credits before the amendment
  Origin                Last year   Original       Used  Expired  Available  Used in
  2021 loss                  2041  10,000.00  10,000.00     0.00       0.00  2022: 10,000.00
  2023 research credit       2024   6,000.00   6,000.00     0.00       0.00  2023: 4,000.00; 2024: 2,000.00

Losses and credits after the amendment
  Origin                Last year   Original       Used  Expired  Available  Used in
  2021 loss                  2041  18,000.00  18,000.00     0.00       0.00  2022: 18,000.00
  2023 research credit       2024   6,000.00   6,000.00     0.00       0.00  2023: 3,200.00; 2024: 2,800.00
