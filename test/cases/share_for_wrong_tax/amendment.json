{"corrections": [{"year": 2021, "deductions": 7000}, {"year": 2022, "deductions": 8000}], "correct_miscalculations": true}
