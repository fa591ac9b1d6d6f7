{"period_nm": 600, "profile": "sine", "coatings": [{"material": "aluminum", "thickness_nm": 30}], "depths_nm": {"from": 240, "to": 280, "step": 40}, "wavelengths_nm": [599.5], "beam_order": 0, "grid_nm": 6, "max_wait_fs": 150, "life": {"tolerance_percent": 100, "step_percent": 10}}
