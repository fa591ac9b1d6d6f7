{"period_nm": 600, "profile": "square", "coatings": [{"material": "aluminum", "thickness_nm": 30}], "depths_nm": [90, 30, 104.5, 80], "wavelengths_nm": [532]}
