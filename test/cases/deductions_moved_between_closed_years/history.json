{"rules": {"losses": [{}]}, "years": [
  {"year": 2021, "brackets": [{"over": 0, "rate": 0.2}], "closed_to_refunds": true, "filed": {"income": 50000, "deductions": 80000, "tax": 0}},
  {"year": 2022, "brackets": [{"over": 0, "rate": 0.2}], "closed_to_refunds": true, "filed": {"income": 70000, "deductions": 20000, "loss_deduction": 30000, "tax": 4000}}
]}
