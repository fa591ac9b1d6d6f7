{"period_nm": 400, "profile": "square", "coatings": [{"material": {"metal": {"index": 3, "plasma_ev": 9, "damping_ev": 0.07}}, "thickness_nm": 50}], "depths_nm": {"from": 50, "to": 100, "step": 50}, "wavelengths_nm": [750], "beam_order": 0}
