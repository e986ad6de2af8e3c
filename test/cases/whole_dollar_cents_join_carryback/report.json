{
  "changes": [
    {
      "year": 2022,
      "filed": {
        "income": 50000.00,
        "deductions": 0.00,
        "credits_earned": {
          "wind": 100.60
        },
        "loss_deduction": 0.00,
        "credits_used": 100.00,
        "tax": 9900.00
      },
      "corrected": {
        "income": 50000.00,
        "deductions": 0.00,
        "credits_earned": {
          "wind": 100.60
        },
        "loss_deduction": 0.00,
        "credits_used": 151.00,
        "tax": 9849.00
      },
      "balance": -51.00,
      "barred_refund": 0.00
    },
    {
      "year": 2023,
      "filed": {
        "income": 0.00,
        "deductions": 0.00,
        "credits_earned": {},
        "loss_deduction": 0.00,
        "credits_used": 0.00,
        "tax": 0.00
      },
      "corrected": {
        "income": 0.00,
        "deductions": 0.00,
        "credits_earned": {
          "solar": 50.70
        },
        "loss_deduction": 0.00,
        "credits_used": 0.00,
        "tax": 0.00
      },
      "balance": 0.00,
      "barred_refund": 0.00
    }
  ],
  "balance": -51.00,
  "miscalculated_years": [],
  "carryovers_before": [
    {
      "kind": {
        "credit": "wind"
      },
      "origin": 2022,
      "window": {
        "first": 2022,
        "last": 2022
      },
      "original": 100.60,
      "uses": [
        {
          "year": 2022,
          "amount": 100.00
        }
      ],
      "expired": 0.60,
      "available": 0.00
    }
  ],
  "carryovers_after": [
    {
      "kind": {
        "credit": "wind"
      },
      "origin": 2022,
      "window": {
        "first": 2022,
        "last": 2022
      },
      "original": 100.60,
      "uses": [
        {
          "year": 2022,
          "amount": 100.60
        }
      ],
      "expired": 0.00,
      "available": 0.00
    },
    {
      "kind": {
        "credit": "solar"
      },
      "origin": 2023,
      "window": {
        "first": 2022
      },
      "original": 50.70,
      "uses": [
        {
          "year": 2022,
          "amount": 50.40
        }
      ],
      "expired": 0.00,
      "available": 0.30
    }
  ]
}
