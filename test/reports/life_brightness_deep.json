{"period_nm": 750, "profile": "sine", "coatings": [{"material": "aluminum", "thickness_nm": 30}], "depths_nm": {"from": 120, "to": 150, "step": 30}, "grid_nm": 6, "life": {"tolerance_percent": 10, "least_brightness_percent": 33, "step_percent": 5}}
