{"year": 2022, "income": 50004}
