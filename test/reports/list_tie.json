{"period_nm": 600, "profile": "sine", "coatings": [{"material": "aluminum", "thickness_nm": 30}], "depths_nm": [185, 160, 175], "wavelengths_nm": [532], "grid_nm": 6, "wear_percent": 0.01}
