{"rules": {"credits": {"wind": [{"expires_after": 1}], "solar": [{"expires_after": 5}], "research": [{"expires_after": 5}]}}, "years": [
  {"year": 2022, "brackets": [{"over": 0, "rate": 0.2}], "filed": {"income": 50000, "tax": 10000}},
  {"year": 2023, "brackets": [{"over": 0, "rate": 0.2}], "filed": {"income": 15000, "tax": 3000}}
]}
