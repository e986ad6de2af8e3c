{"rules": {"losses": [{"carry_back": 2, "expires_after": 20}], "credits": {"solar": [{"expires_after": 1}]}}, "years": [
  {"year": 2020, "brackets": [{"over": 0, "rate": 0.2}], "closed_to_refunds": true, "filed": {"income": 50000, "credits_earned": {"solar": 9000}, "credits_used": 9000, "tax": 1000}},
  {"year": 2021, "brackets": [{"over": 0, "rate": 0.2}], "filed": {"income": 10000, "tax": 2000}},
  {"year": 2022, "brackets": [{"over": 0, "rate": 0.2}], "filed": {"income": 50000, "tax": 10000}},
  {"year": 2023, "brackets": [{"over": 0, "rate": 0.2}], "filed": {"income": 50000, "tax": 10000}}
]}
