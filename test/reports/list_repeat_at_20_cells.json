{"period_nm": 600, "profile": "sine", "coatings": [{"material": "aluminum", "thickness_nm": 30}], "depths_nm": [171.5, 119.999, 171.5, 120], "wavelengths_nm": [532], "grid_nm": 6, "life": {"tolerance_percent": 12, "step_percent": 10, "limit_percent": 20}}
