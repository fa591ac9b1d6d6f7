{
  "period_nm": 1000,
  "profile": "sine",
  "coatings": [{"material": "aluminum", "thickness_nm": 30}],
  "depths_nm": {"from": 100, "to": 220, "step": 20}
}
