{"corrections": [{"year": 2023, "income": 45000}, {"year": 2022, "income": 50000}], "correct_miscalculations": true}
