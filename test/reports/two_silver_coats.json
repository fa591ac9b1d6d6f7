{"period_nm": 600, "profile": "square", "coatings": [{"material": "silver", "thickness_nm": 25}, {"material": "silver", "thickness_nm": 15}], "depths_nm": [44, 100, 60], "wavelengths_nm": [532, 720]}
