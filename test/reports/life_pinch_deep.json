{"period_nm": 600, "profile": "square", "coatings": [{"material": "silver", "thickness_nm": 62}], "depths_nm": {"from": 60, "to": 100, "step": 20}, "wavelengths_nm": [532], "life": {"tolerance_percent": 100, "step_percent": 10, "limit_percent": 65}}
