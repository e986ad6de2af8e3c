{"rules": {"credits": {"research": [{"expires_after": 20}]}}, "years": [
  {"year": 2022, "brackets": [{"over": 0, "rate": 0.2}], "filed": {"income": 50000, "credits_earned": {"research": 2000}, "credits_used": 2000, "tax": 8000}},
  {"year": 2023, "brackets": [{"over": 0, "rate": 0.2}], "filed": {"income": 50000, "credits_earned": {"research": 3000}, "credits_used": 3000, "tax": 7000}}
]}
