{"rules": {"losses": [{"expires_after": 20}], "credits": {"research": [{"expires_after": 1}]}},
 "years": [
  {"year": 2020, "brackets": [{"over": 0, "rate": 0.1}, {"over": 40000, "rate": 0.25}], "closed_to_refunds": true, "barred_refund": 700, "filed": {"income": 30000, "deductions": 10000, "tax": 2000}},
  {"year": 2021, "brackets": [{"over": 0, "rate": 0.1}, {"over": 40000, "rate": 0.25}], "closed_to_refunds": true, "filed": {"income": 40000, "deductions": 50000, "tax": 0}},
  {"year": 2022, "brackets": [{"over": 0, "rate": 0.1}, {"over": 40000, "rate": 0.25}], "closed_to_refunds": true, "filed": {"income": 80000, "deductions": 20000, "loss_deduction": 10000, "tax": 6500}},
  {"year": 2023, "brackets": [{"over": 0, "rate": 0.1}, {"over": 40000, "rate": 0.25}], "filed": {"income": 60000, "deductions": 20000, "credits_earned": {"research": 6000}, "credits_used": 4000, "tax": 0}},
  {"year": 2024, "brackets": [{"over": 0, "rate": 0.1}, {"over": 40000, "rate": 0.25}], "filed": {"income": 70000, "deductions": 20000, "credits_used": 2000, "tax": 4500}}]}
