{"year": 2022, "deductions": 4001}
