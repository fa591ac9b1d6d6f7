{"period_nm": 600, "profile": "sine", "coatings": [{"material": "zinc_sulfide", "thickness_nm": 50}], "depths_nm": [30, 60], "wavelengths_nm": [532]}
