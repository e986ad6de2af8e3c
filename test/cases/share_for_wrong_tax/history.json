{"rules": {"losses": [{}]}, "years": [
  {"year": 2021, "brackets": [{"over": 0, "rate": 0.2}], "filed": {"income": 0, "deductions": 10000, "tax": 0}},
  {"year": 2022, "brackets": [{"over": 0, "rate": 0.2}], "filed": {"income": 0, "deductions": 5000, "tax": 0}},
  {"year": 2023, "brackets": [{"over": 0, "rate": 0.2}], "filed": {"income": 50000, "loss_deduction": 15000, "tax": 7000}},
  {"year": 2024, "brackets": [{"over": 0, "rate": 0.2}], "filed": {"income": 10000, "tax": 2100}}
]}
