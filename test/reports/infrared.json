{"period_nm": 400, "profile": "sawtooth", "coatings": [{"material": "zinc_sulfide", "thickness_nm": 50}, {"material": "silver", "thickness_nm": 40}], "depths_nm": {"from": 120, "to": 120, "step": 1}, "wavelengths_nm": [750], "beam_order": 0}
