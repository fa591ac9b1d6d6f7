{"period_nm": 700, "profile": "square", "coatings": [{"material": "silver", "thickness_nm": 88}], "depths_nm": {"from": 80, "to": 80, "step": 1}, "wavelengths_nm": [633]}
