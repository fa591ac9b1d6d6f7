{"period_nm": 1000, "profile": "sine", "coatings": [{"material": "aluminum", "thickness_nm": 30}], "depths_nm": [10, 79.999, 100]}
