{"period_nm": 600, "profile": "square", "coatings": [{"material": "aluminum", "thickness_nm": 30}], "depths_nm": {"from": 22, "to": 22.001, "step": 0.001}, "wavelengths_nm": [532]}
