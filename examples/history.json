{
  "rules": {
    "losses": [{ "carry_back": 2, "expires_after": 20 }, { "from": 2021 }],
    "credits": { "research": [{ "expires_after": 2 }] }
  },
  "years": [
    {
      "year": 2021,
      "closed_to_refunds": true,
      "brackets": [{ "over": 0, "rate": 0.10 }, { "over": 40000, "rate": 0.25 }],
      "filed": { "income": 50000, "deductions": 80000, "tax": 0 }
    },
    {
      "year": 2022,
      "closed_to_refunds": true,
      "brackets": [{ "over": 0, "rate": 0.10 }, { "over": 40000, "rate": 0.25 }],
      "loss_limit": 0.8,
      "filed": { "income": 70000, "deductions": 20000, "loss_deduction": 30000, "tax": 2000 }
    },
    {
      "year": 2023,
      "brackets": [{ "over": 0, "rate": 0.10 }, { "over": 42000, "rate": 0.25 }],
      "loss_limit": 0.8,
      "filed": {
        "income": 60000,
        "deductions": 20000,
        "credits_earned": { "research": 9000 },
        "credits_used": 4000,
        "tax": 0
      }
    },
    {
      "year": 2024,
      "brackets": [{ "over": 0, "rate": 0.10 }, { "over": 44000, "rate": 0.25 }],
      "loss_limit": 0.8,
      "filed": { "income": 30000, "deductions": 20000, "credits_used": 1000, "tax": 0 }
    },
    {
      "year": 2025,
      "brackets": [{ "over": 0, "rate": 0.10 }, { "over": 46000, "rate": 0.25 }],
      "loss_limit": 0.8,
      "filed": { "income": 70000, "deductions": 20000, "credits_used": 4000, "tax": 1600 }
    }
  ]
}
