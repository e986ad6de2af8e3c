{"corrections": [{"year": 2022, "income": 10005}, {"year": 2023, "income": 10004.96}, {"year": 2024, "income": 10006}]}
