{"year": 2022, "deductions": 80000}
