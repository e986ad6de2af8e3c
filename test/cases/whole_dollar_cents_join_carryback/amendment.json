{"year": 2023, "credits_earned": {"solar": 50.70}}
