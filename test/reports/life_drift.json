{"period_nm": 700, "profile": "sine", "coatings": [{"material": "aluminum", "thickness_nm": 30}], "depths_nm": {"from": 170, "to": 210, "step": 20}, "wavelengths_nm": [532], "wear_percent": 30, "grid_nm": 6, "life": {"tolerance_percent": 5}}
