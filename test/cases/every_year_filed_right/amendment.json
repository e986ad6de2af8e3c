{"year": 2021, "deductions": 45000}
