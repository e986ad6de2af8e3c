{"corrections": [{"year": 2022, "credits_earned": null}, {"year": 2023, "deductions": 1000, "credits_earned": {"research": null}}]}
