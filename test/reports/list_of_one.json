{"period_nm": 600, "profile": "sine", "coatings": [{"material": "aluminum", "thickness_nm": 30}], "depths_nm": [133.333], "wavelengths_nm": [532], "grid_nm": 6}
