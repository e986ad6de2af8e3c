{"corrections": [{"year": 2022, "income": 40000}], "credits_earned": null}
