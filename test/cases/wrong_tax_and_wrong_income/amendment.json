{"year": 2022, "income": 51000, "correct_miscalculations": true}
