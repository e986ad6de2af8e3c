{"rules": {"losses": [{"expires_after": 5}, {"from": 2018}]}, "brought_forward": [{"origin": 2015, "loss": 7000}, {"origin": 2017, "loss": 40000}, {"origin": 2019, "loss": 25000}], "years": [
  {"year": 2022, "brackets": [{"over": 0, "rate": 0.2}], "filed": {"income": 50000, "loss_deduction": 50000, "tax": 0}},
  {"year": 2023, "brackets": [{"over": 0, "rate": 0.2}], "filed": {"income": 50000, "loss_deduction": 15000, "tax": 7000}}
]}
