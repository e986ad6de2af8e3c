{
  "changes": [
    {
      "year": 2021,
      "filed": {
        "income": 50000.00,
        "deductions": 0.00,
        "credits_earned": {},
        "loss_deduction": 0.00,
        "credits_used": 0.00,
        "tax": 10000.00
      },
      "corrected": {
        "income": 50000.00,
        "deductions": 0.00,
        "credits_earned": {},
        "loss_deduction": 0.00,
        "credits_used": 3000.00,
        "tax": 7000.00
      },
      "balance": -3000.00,
      "barred_refund": 0.00
    },
    {
      "year": 2022,
      "filed": {
        "income": 50000.00,
        "deductions": 0.00,
        "credits_earned": {
          "wind": 10000.00
        },
        "loss_deduction": 0.00,
        "credits_used": 10000.00,
        "tax": 0.00
      },
      "corrected": {
        "income": 50000.00,
        "deductions": 0.00,
        "credits_earned": {
          "wind": 14000.00
        },
        "loss_deduction": 0.00,
        "credits_used": 10000.00,
        "tax": 0.00
      },
      "balance": 0.00,
      "barred_refund": 0.00
    },
    {
      "year": 2023,
      "filed": {
        "income": 50000.00,
        "deductions": 0.00,
        "credits_earned": {
          "research": 9000.00
        },
        "loss_deduction": 0.00,
        "credits_used": 9000.00,
        "tax": 1000.00
      },
      "corrected": {
        "income": 50000.00,
        "deductions": 0.00,
        "credits_earned": {
          "research": 9000.00
        },
        "loss_deduction": 0.00,
        "credits_used": 10000.00,
        "tax": 0.00
      },
      "balance": -1000.00,
      "barred_refund": 0.00
    }
  ],
  "balance": -4000.00,
  "miscalculated_years": [],
  "carryovers_before": [
    {
      "kind": {
        "credit": "wind"
      },
      "origin": 2022,
      "window": {
        "first": 2022,
        "last": 2027
      },
      "original": 10000.00,
      "uses": [
        {
          "year": 2022,
          "amount": 10000.00
        }
      ],
      "expired": 0.00,
      "available": 0.00
    },
    {
      "kind": {
        "credit": "research"
      },
      "origin": 2023,
      "window": {
        "first": 2021,
        "last": 2043
      },
      "original": 9000.00,
      "uses": [
        {
          "year": 2023,
          "amount": 9000.00
        }
      ],
      "expired": 0.00,
      "available": 0.00
    }
  ],
  "carryovers_after": [
    {
      "kind": {
        "credit": "wind"
      },
      "origin": 2022,
      "window": {
        "first": 2022,
        "last": 2027
      },
      "original": 14000.00,
      "uses": [
        {
          "year": 2022,
          "amount": 10000.00
        },
        {
          "year": 2023,
          "amount": 4000.00
        }
      ],
      "expired": 0.00,
      "available": 0.00
    },
    {
      "kind": {
        "credit": "research"
      },
      "origin": 2023,
      "window": {
        "first": 2021,
        "last": 2043
      },
      "original": 9000.00,
      "uses": [
        {
          "year": 2021,
          "amount": 3000.00
        },
        {
          "year": 2023,
          "amount": 6000.00
        }
      ],
      "expired": 0.00,
      "available": 0.00
    }
  ]
}
