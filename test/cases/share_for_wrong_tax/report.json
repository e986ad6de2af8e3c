{
  "changes": [
    {
      "year": 2021,
      "filed": {
        "income": 0.00,
        "deductions": 10000.00,
        "credits_earned": {},
        "loss_deduction": 0.00,
        "credits_used": 0.00,
        "tax": 0.00
      },
      "corrected": {
        "income": 0.00,
        "deductions": 7000.00,
        "credits_earned": {},
        "loss_deduction": 0.00,
        "credits_used": 0.00,
        "tax": 0.00
      },
      "balance": 0.00,
      "barred_refund": 0.00
    },
    {
      "year": 2022,
      "filed": {
        "income": 0.00,
        "deductions": 5000.00,
        "credits_earned": {},
        "loss_deduction": 0.00,
        "credits_used": 0.00,
        "tax": 0.00
      },
      "corrected": {
        "income": 0.00,
        "deductions": 8000.00,
        "credits_earned": {},
        "loss_deduction": 0.00,
        "credits_used": 0.00,
        "tax": 0.00
      },
      "balance": 0.00,
      "barred_refund": 0.00
    },
    {
      "year": 2024,
      "filed": {
        "income": 10000.00,
        "deductions": 0.00,
        "credits_earned": {},
        "loss_deduction": 0.00,
        "credits_used": 0.00,
        "tax": 2100.00
      },
      "corrected": {
        "income": 10000.00,
        "deductions": 0.00,
        "credits_earned": {},
        "loss_deduction": 0.00,
        "credits_used": 0.00,
        "tax": 2000.00
      },
      "balance": -100.00,
      "barred_refund": 0.00
    }
  ],
  "balance": -100.00,
  "miscalculated_years": [
    2024
  ],
  "by_correction": [
    {
      "balance": -100.00
    },
    {
      "year": 2021,
      "balance": 600.00
    },
    {
      "year": 2022,
      "balance": -600.00
    }
  ],
  "carryovers_before": [
    {
      "kind": "loss",
      "origin": 2021,
      "window": {
        "first": 2021
      },
      "original": 10000.00,
      "uses": [
        {
          "year": 2023,
          "amount": 10000.00
        }
      ],
      "expired": 0.00,
      "available": 0.00
    },
    {
      "kind": "loss",
      "origin": 2022,
      "window": {
        "first": 2022
      },
      "original": 5000.00,
      "uses": [
        {
          "year": 2023,
          "amount": 5000.00
        }
      ],
      "expired": 0.00,
      "available": 0.00
    }
  ],
  "carryovers_after": [
    {
      "kind": "loss",
      "origin": 2021,
      "window": {
        "first": 2021
      },
      "original": 7000.00,
      "uses": [
        {
          "year": 2023,
          "amount": 7000.00
        }
      ],
      "expired": 0.00,
      "available": 0.00
    },
    {
      "kind": "loss",
      "origin": 2022,
      "window": {
        "first": 2022
      },
      "original": 8000.00,
      "uses": [
        {
          "year": 2023,
          "amount": 8000.00
        }
      ],
      "expired": 0.00,
      "available": 0.00
    }
  ]
}
