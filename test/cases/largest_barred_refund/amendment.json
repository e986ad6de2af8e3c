{"year": 2020, "income": 0}
