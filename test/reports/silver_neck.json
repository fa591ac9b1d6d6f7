{"period_nm": 700, "profile": "square", "coatings": [{"material": "silver", "thickness_nm": 40}], "depths_nm": {"from": 32, "to": 32, "step": 1}, "wavelengths_nm": [633]}
