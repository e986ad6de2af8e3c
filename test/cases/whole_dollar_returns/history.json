{"years": [
  {"year": 2022, "brackets": [{"over": 0, "rate": 0.22}], "whole_dollars": true,
   "filed": {"income": 50003, "tax": 11001}},
  {"year": 2023, "brackets": [{"over": 0, "rate": 0.22}], "whole_dollars": true,
   "filed": {"income": 61234, "tax": 13471}}
]}
