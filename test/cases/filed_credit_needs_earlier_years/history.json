{"rules": {"credits": {"research": [{"carry_back": 1}]}}, "years": [
  {"year": 2022, "brackets": [{"over": 0, "rate": 0.2}], "filed": {"income": 50000, "credits_earned": {"research": 12000}, "credits_used": 10000, "tax": 0}},
  {"year": 2023, "brackets": [{"over": 0, "rate": 0.2}], "filed": {"income": 50000, "tax": 10000}}
]}
