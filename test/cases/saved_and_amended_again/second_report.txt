Years to amend: 2020, 2022
Net balance: 2,250.00 due

What each correction adds to the balance
  2020: 0.00
  2022: +2,250.00

2020                      Filed  Corrected     Change
  Income              30,000.00  35,000.00  +5,000.00
  Deductions          10,000.00  10,000.00
  Loss for the year        0.00       0.00
  Loss deduction           0.00       0.00
  Taxable income      20,000.00  25,000.00  +5,000.00
  Tax before credits   2,000.00   2,500.00    +500.00
  Credits used             0.00       0.00
  Tax                  2,000.00   2,500.00    +500.00
  Balance: nothing due, after setting off 500.00 overpaid earlier (the year is closed, so 200.00 overpaid isn't refunded)

2022                      Filed   Corrected      Change
  Income              80,000.00  105,000.00  +25,000.00
  Deductions          28,000.00   28,000.00
  Loss for the year        0.00        0.00
  Loss deduction      18,000.00   18,000.00
  Taxable income      34,000.00   59,000.00  +25,000.00
  Tax before credits   3,400.00    8,750.00   +5,350.00
  Credits used             0.00        0.00
  Tax                  3,400.00    8,750.00   +5,350.00
  Balance: 2,250.00 due, after setting off 3,100.00 overpaid earlier (nothing stays overpaid)

Losses and credits before the amendment
  Origin                Last year   Original       Used  Expired  Available  Used in
  2021 loss                  2041  18,000.00  18,000.00     0.00       0.00  2022: 18,000.00
  2023 research credit       2024   6,000.00   6,000.00     0.00       0.00  2023: 3,200.00; 2024: 2,800.00

Losses and credits after the amendment
  Origin                Last year   Original       Used  Expired  Available  Used in
  2021 loss                  2041  18,000.00  18,000.00     0.00       0.00  2022: 18,000.00
  2023 research credit       2024   6,000.00   6,000.00     0.00       0.00  2023: 3,200.00; 2024: 2,800.00
