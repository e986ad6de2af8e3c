{
  "changes": [
    {
      "year": 2022,
      "filed": {
        "income": 50000.00,
        "deductions": 0.00,
        "credits_earned": {},
        "loss_deduction": 0.00,
        "credits_used": 0.00,
        "tax": 10000.00
      },
      "corrected": {
        "income": 50000.00,
        "deductions": 0.00,
        "credits_earned": {},
        "loss_deduction": 30000.00,
        "credits_used": 0.00,
        "tax": 4000.00
      },
      "balance": -6000.00,
      "barred_refund": 0.00
    }
  ],
  "balance": -6000.00,
  "miscalculated_years": [
    2022
  ],
  "carryovers_before": [
    {
      "kind": "loss",
      "origin": 2021,
      "window": {
        "first": 2021
      },
      "original": 30000.00,
      "uses": [
        {
          "year": 2022,
          "amount": 30000.00
        }
      ],
      "expired": 0.00,
      "available": 0.00
    }
  ],
  "carryovers_after": [
    {
      "kind": "loss",
      "origin": 2021,
      "window": {
        "first": 2021
      },
      "original": 30000.00,
      "uses": [
        {
          "year": 2022,
          "amount": 30000.00
        }
      ],
      "expired": 0.00,
      "available": 0.00
    }
  ]
}
