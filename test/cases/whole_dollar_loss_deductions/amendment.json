{"year": 2021, "deductions": 130000}
