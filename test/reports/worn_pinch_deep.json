{"period_nm": 600, "profile": "square", "coatings": [{"material": "aluminum", "thickness_nm": 92}], "depths_nm": {"from": 80, "to": 140, "step": 20}, "wavelengths_nm": [532]}
