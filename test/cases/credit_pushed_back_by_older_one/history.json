{"rules": {"credits": {"research": [{"carry_back": 2, "expires_after": 20}], "wind": [{"expires_after": 5}]}}, "years": [
  {"year": 2021, "brackets": [{"over": 0, "rate": 0.2}], "filed": {"income": 50000, "tax": 10000}},
  {"year": 2022, "brackets": [{"over": 0, "rate": 0.2}], "filed": {"income": 50000, "credits_earned": {"wind": 10000}, "credits_used": 10000, "tax": 0}},
  {"year": 2023, "brackets": [{"over": 0, "rate": 0.2}], "filed": {"income": 50000, "credits_earned": {"research": 9000}, "credits_used": 9000, "tax": 1000}}
]}
