{"corrections": [{"year": 2022, "credits_earned": {"research": 8000}}, {"year": 2023, "deductions": 20000}]}
