{"rules": {"losses": [{"carry_back": 2}], "credits": {"research": [{"carry_back": 1}]}}, "years": [
  {"year": 2022, "brackets": [{"over": 0, "rate": 0.2}], "filed": {"income": 50000, "tax": 10000}},
  {"year": 2023, "brackets": [{"over": 0, "rate": 0.2}], "filed": {"income": 50000, "tax": 10000}}
]}
