{"rules": {}, "years": [
  {"year": 2022, "brackets": [{"over": 0, "rate": 0.2}], "filed": {"income": 50000, "tax": 10000}}
]}
