{
  "period_nm": 600,
  "profile": "sine",
  "coatings": [{"material": "aluminum", "thickness_nm": 30}],
  "depths_nm": [171.5, 120, 148.25],
  "wavelengths_nm": [532],
  "grid_nm": 6
}
