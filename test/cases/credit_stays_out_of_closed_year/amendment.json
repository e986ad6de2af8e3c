{"year": 2023, "credits_earned": {"research": 3000}}
