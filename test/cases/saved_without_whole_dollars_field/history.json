{
  "rules": {
    "losses": [],
    "credits": {}
  },
  "brought_forward": [],
  "skip_earlier_years": false,
  "years": [
    {
      "year": 2022,
      "brackets": [
        {
          "over": 0.00,
          "rate": 0.220000
        }
      ],
      "loss_limit": 1.000000,
      "credit_limit": 1.000000,
      "filed": {
        "income": 50003.00,
        "deductions": 0.00,
        "credits_earned": {},
        "loss_deduction": 0.00,
        "credits_used": 0.00,
        "tax": 11000.66
      },
      "closed_to_refunds": false,
      "barred_refund": 0.00
    }
  ]
}
