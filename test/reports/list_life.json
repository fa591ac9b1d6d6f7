{"period_nm": 600, "profile": "sine", "coatings": [{"material": "aluminum", "thickness_nm": 30}], "depths_nm": [190, 131.5, 210, 164], "wavelengths_nm": [532], "grid_nm": 6, "life": {"tolerance_percent": 5, "least_brightness_percent": 30, "step_percent": 5}}
