{"year": 2023, "deductions": 1000}
