{"rules": {"losses": [{}]}, "years": [
  {"year": 2021, "brackets": [{"over": 0, "rate": 0.2}], "filed": {"income": 10000, "deductions": 40000, "tax": 0}},
  {"year": 2022, "brackets": [{"over": 0, "rate": 0.2}], "filed": {"income": 50000, "tax": 10000}},
  {"year": 2023, "brackets": [{"over": 0, "rate": 0.2}], "filed": {"income": 60000, "loss_deduction": 30000, "tax": 6000}},
  {"year": 2024, "brackets": [{"over": 0, "rate": 0.2}], "filed": {"income": 20000, "tax": 4000}}
]}
