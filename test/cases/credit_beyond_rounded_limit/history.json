{"rules": {"credits": {"research": [{"carry_back": 2, "expires_after": 20}]}}, "years": [
  {"year": 2021, "brackets": [{"over": 0, "rate": 0.2}], "closed_to_refunds": true, "filed": {"income": 20000, "tax": 4000}},
  {"year": 2022, "brackets": [{"over": 0, "rate": 0.2}], "filed": {"income": 30000, "tax": 6000}},
  {"year": 2023, "brackets": [{"over": 0, "rate": 0.2}], "credit_limit": 0.75, "whole_dollars": true, "filed": {"income": 50003, "tax": 10001}},
  {"year": 2024, "brackets": [{"over": 0, "rate": 0.2}], "filed": {"income": 50000, "tax": 10000}}
]}
