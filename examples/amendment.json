{ "year": 2021, "deductions": 120000 }
