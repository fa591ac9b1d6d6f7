{"period_nm": 1006, "profile": {"points": [[0, 1], [0.1, 0], [0.2, 1]]}, "coatings": [{"material": "aluminum", "thickness_nm": 30}], "depths_nm": [97.4]}
