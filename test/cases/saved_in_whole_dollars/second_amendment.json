{"year": 2024, "deductions": 1003}
