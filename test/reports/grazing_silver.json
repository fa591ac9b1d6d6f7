{"period_nm": 600, "profile": "square", "coatings": [{"material": "silver", "thickness_nm": 40}], "depths_nm": {"from": 40, "to": 80, "step": 40}, "wavelengths_nm": [600], "beam_order": 0, "max_wait_fs": 20}
