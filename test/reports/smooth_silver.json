{"period_nm": 240, "profile": "sine", "coatings": [{"material": "silver", "thickness_nm": 40}], "depths_nm": {"from": 80, "to": 80, "step": 1}, "wavelengths_nm": [400, 700], "beam_order": 0}
