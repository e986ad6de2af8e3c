{"year": 2022, "correct_miscalculations": true}
