{"corrections": [{"year": 2022, "deductions": 40000}, {"year": 2021, "deductions": 60000}]}
