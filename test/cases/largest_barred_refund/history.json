{"years": [
  {"year": 2020, "brackets": [{"over": 0, "rate": 1}], "closed_to_refunds": true, "barred_refund": 9000000000000, "filed": {"income": 1, "tax": 1}}
]}
