{"corrections": [{"year": 2022, "credits_earned": {"research": 12000}}, {"year": 2023, "deductions": 51000}]}
