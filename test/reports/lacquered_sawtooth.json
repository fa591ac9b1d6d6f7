{"period_nm": 700, "profile": "sawtooth", "coatings": [{"material": "aluminum", "thickness_nm": 30}], "cover_index": 1.5, "base_index": 1.58, "depths_nm": [130, 180], "wavelengths_nm": [532], "beam_order": -1, "time_step_as": 9}
