{"year": 2021, "deductions": 40000, "correct_miscalculations": true}
