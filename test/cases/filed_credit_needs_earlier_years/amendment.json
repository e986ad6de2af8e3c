{"year": 2022, "credits_earned": {"research": 3000}}
