{"rules": {"credits": {"research": [{"expires_after": 1}]}}, "years": [
  {"year": 2022, "brackets": [{"over": 0, "rate": 0.21}], "credit_limit": 0.75, "whole_dollars": true,
   "filed": {"income": 20010, "credits_earned": {"research": 2000}, "credits_used": 2000, "tax": 2202}},
  {"year": 2023, "brackets": [{"over": 0, "rate": 0.21}], "credit_limit": 0.75, "whole_dollars": true,
   "filed": {"income": 20014, "tax": 4203}}
]}
