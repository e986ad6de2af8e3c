{"rules": {"losses": [{}]}, "years": [
  {"year": 2021, "brackets": [{"over": 0, "rate": 0.2}], "filed": {"income": 10000, "tax": 2100}},
  {"year": 2022, "brackets": [{"over": 0, "rate": 0.2}], "filed": {"income": 50000, "tax": 10000}}
]}
