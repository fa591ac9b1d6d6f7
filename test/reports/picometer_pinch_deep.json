{"period_nm": 600, "profile": "square", "coatings": [{"material": "aluminum", "thickness_nm": 90}], "depths_nm": {"from": 82, "to": 82.001, "step": 0.001}, "wavelengths_nm": [532]}
