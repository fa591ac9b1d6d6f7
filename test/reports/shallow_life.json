{"period_nm": 1000, "profile": "sine", "coatings": [{"material": "aluminum", "thickness_nm": 30}], "depths_nm": [14, 82], "wavelengths_nm": [532], "life": {"tolerance_percent": 18, "step_percent": 5}}
