{
  "period_nm": 1000,
  "profile": "sine",
  "coatings": [{"material": "aluminum", "thickness_nm": 30}],
  "depths_nm": {"from": 120, "to": 160, "step": 20},
  "life": {"tolerance_percent": 10, "least_brightness_percent": 30, "step_percent": 2.5}
}
