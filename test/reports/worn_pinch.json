{"period_nm": 600, "profile": "square", "coatings": [{"material": "aluminum", "thickness_nm": 30}], "depths_nm": {"from": 20, "to": 80, "step": 20}, "wavelengths_nm": [532]}
