{"period_nm": 600, "profile": "square", "coatings": [{"material": "silver", "thickness_nm": 40}], "depths_nm": {"from": 40, "to": 80, "step": 20}, "wavelengths_nm": [532], "life": {"tolerance_percent": 100, "step_percent": 10, "limit_percent": 65}}
