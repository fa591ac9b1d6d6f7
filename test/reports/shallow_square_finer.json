{"period_nm": 700, "profile": "square", "coatings": [{"material": "aluminum", "thickness_nm": 30}], "depths_nm": [18, 75], "grid_nm": 3.75}
