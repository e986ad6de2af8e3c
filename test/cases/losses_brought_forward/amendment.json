{"year": 2022, "deductions": 20000}
