{"rules": {"credits": {"wind": [{"expires_after": 0}], "solar": [{"carry_back": 1}]}}, "years": [
  {"year": 2022, "brackets": [{"over": 0, "rate": 0.2}], "whole_dollars": true, "filed": {"income": 50000, "credits_earned": {"wind": 100.60}, "credits_used": 100, "tax": 9900}},
  {"year": 2023, "brackets": [{"over": 0, "rate": 0.2}], "filed": {"income": 0, "tax": 0}}
]}
