{"rules": {"losses": [{}]}, "years": [
  {"year": 2021, "brackets": [{"over": 0, "rate": 0.21}], "whole_dollars": true,
   "filed": {"income": 40000, "deductions": 100000, "tax": 0}},
  {"year": 2022, "brackets": [{"over": 0, "rate": 0.21}], "loss_limit": 0.8, "closed_to_refunds": true, "whole_dollars": true,
   "filed": {"income": 50001, "loss_deduction": 40001, "tax": 2100}},
  {"year": 2023, "brackets": [{"over": 0, "rate": 0.21}], "loss_limit": 0.8, "whole_dollars": true,
   "filed": {"income": 50003, "loss_deduction": 19999, "tax": 6301}},
  {"year": 2024, "brackets": [{"over": 0, "rate": 0.21}], "loss_limit": 0.8, "whole_dollars": true,
   "filed": {"income": 70007, "tax": 14701}}
]}
