{"corrections": [{"year": 2021, "deductions": 58000}, {"year": 2022, "deductions": 28000}, {"year": 2023, "deductions": 28000}]}
