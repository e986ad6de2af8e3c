{"year": 2024, "deductions": 1000, "correct_miscalculations": true}
