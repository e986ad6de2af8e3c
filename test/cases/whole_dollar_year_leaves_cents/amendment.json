{"year": 2021, "deductions": 40000.40}
