{"period_nm": 600, "profile": "square", "coatings": [{"material": "aluminum", "thickness_nm": 30}], "depths_nm": [40, 90, 30, 81.5], "wavelengths_nm": [532], "life": {"tolerance_percent": 20, "step_percent": 10, "limit_percent": 20}}
