{"period_nm": 1000, "profile": "sawtooth", "coatings": [{"material": "aluminum", "thickness_nm": 30}], "depths_nm": [140], "wavelengths_nm": [532, 720]}
