{"year": 2023, "income": 20001}
