{"corrections": [{"year": 2020, "income": 35000}, {"year": 2022, "income": 105000}]}
