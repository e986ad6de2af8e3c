{"years": [
  {"year": 2022, "brackets": [{"over": 0, "rate": 0.10}], "whole_dollars": true,
   "filed": {"income": 10000, "tax": 1000}},
  {"year": 2023, "brackets": [{"over": 0, "rate": 0.10}], "whole_dollars": true,
   "filed": {"income": 10000, "tax": 1000}},
  {"year": 2024, "brackets": [{"over": 0, "rate": 0.10}, {"over": 10004, "rate": 0.20}], "whole_dollars": true,
   "filed": {"income": 10000, "tax": 1000}}
]}
