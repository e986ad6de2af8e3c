{
  "changes": [
    {
      "year": 2022,
      "filed": {
        "income": 20010.00,
        "deductions": 0.00,
        "credits_earned": {
          "research": 2000.00
        },
        "loss_deduction": 0.00,
        "credits_used": 2000.00,
        "tax": 2202.00
      },
      "corrected": {
        "income": 20010.00,
        "deductions": 0.00,
        "credits_earned": {
          "research": 9000.00
        },
        "loss_deduction": 0.00,
        "credits_used": 3152.00,
        "tax": 1050.00
      },
      "balance": -1152.00,
      "barred_refund": 0.00
    },
    {
      "year": 2023,
      "filed": {
        "income": 20014.00,
        "deductions": 0.00,
        "credits_earned": {},
        "loss_deduction": 0.00,
        "credits_used": 0.00,
        "tax": 4203.00
      },
      "corrected": {
        "income": 20014.00,
        "deductions": 0.00,
        "credits_earned": {},
        "loss_deduction": 0.00,
        "credits_used": 3152.00,
        "tax": 1051.00
      },
      "balance": -3152.00,
      "barred_refund": 0.00
    }
  ],
  "balance": -4304.00,
  "miscalculated_years": [],
  "carryovers_before": [
    {
      "kind": {
        "credit": "research"
      },
      "origin": 2022,
      "window": {
        "first": 2022,
        "last": 2023
      },
      "original": 2000.00,
      "uses": [
        {
          "year": 2022,
          "amount": 2000.00
        }
      ],
      "expired": 0.00,
      "available": 0.00
    }
  ],
  "carryovers_after": [
    {
      "kind": {
        "credit": "research"
      },
      "origin": 2022,
      "window": {
        "first": 2022,
        "last": 2023
      },
      "original": 9000.00,
      "uses": [
        {
          "year": 2022,
          "amount": 3152.00
        },
        {
          "year": 2023,
          "amount": 3152.00
        }
      ],
      "expired": 2696.00,
      "available": 0.00
    }
  ]
}
