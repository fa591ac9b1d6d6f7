{"period_nm": 600, "profile": "sine", "coatings": [{"material": "aluminum", "thickness_nm": 30}], "depths_nm": {"from": 120, "to": 140, "step": 20}, "wavelengths_nm": [532], "grid_nm": 6, "life": {"tolerance_percent": 20, "least_brightness_percent": 29, "step_percent": 5}}
