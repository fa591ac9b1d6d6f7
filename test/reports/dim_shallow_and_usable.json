{"period_nm": 1200, "profile": "sine", "coatings": [{"material": "aluminum", "thickness_nm": 30}], "depths_nm": [20, 100, 130], "wavelengths_nm": [532], "beam_order": 2, "grid_nm": 6}
