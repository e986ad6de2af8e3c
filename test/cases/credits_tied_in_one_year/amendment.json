{"year": 2022, "credits_earned": {"solar": 6000, "research": 6000, "wind": 6000}}
