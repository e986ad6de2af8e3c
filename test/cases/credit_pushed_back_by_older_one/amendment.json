{"year": 2022, "credits_earned": {"wind": 14000}}
