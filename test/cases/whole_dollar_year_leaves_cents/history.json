{"rules": {"losses": [{"expires_after": 20}]}, "years": [
  {"year": 2021, "brackets": [{"over": 0, "rate": 0.10}, {"over": 11000, "rate": 0.22}],
   "filed": {"income": 30000, "deductions": 30000, "tax": 0}},
  {"year": 2022, "brackets": [{"over": 0, "rate": 0.10}, {"over": 11000, "rate": 0.22}], "whole_dollars": true,
   "filed": {"income": 40003, "tax": 7481}},
  {"year": 2023, "brackets": [{"over": 0, "rate": 0.10}, {"over": 11000, "rate": 0.22}], "whole_dollars": false,
   "filed": {"income": 40003, "tax": 7480.66}}
]}
