{"period_nm": 600, "profile": "square", "coatings": [{"material": "aluminum", "thickness_nm": 90}, {"material": "aluminum", "thickness_nm": 30}], "depths_nm": [90, 120, 150], "wavelengths_nm": [532]}
