const sample = `
  {
    "period_nm": 1000,
    "profile": {"points": [[0, 0], [0.8, 1]]},
    "depths_nm": {"from": 80, "to": 125, "step": 20},
    "coatings": [
      {"material": "aluminum", "thickness_nm": 30},
      {"material": {"clear": 1.8}, "thickness_nm": 62.5},
      {"material": {"metal": {"plasma_ev": 9, "damping_ev": 0.1}}, "thickness_nm": 10}
    ],
    "wavelengths_nm": [532, 632.8]
  }
  `

test "a file is read, with defaults for what it leaves out" {
  foil = read(sample)
  expect foil.depths_nm.list() == [80, 100, 120]
  expect foil.wavelengths_nm == [532, 632.8]
  expect foil.grid_nm == 4
  expect foil.worn_depth(125) == 112.5
  expect foil.media() == [
    material.clear(1.5),
    Material.aluminum.drude(),
    material.clear(1.8),
    Drude { index: 1, plasma_ev: 9, damping_ev: 0.1 },
    material.clear(1),
  ]
}

test "depths may be a picometer apart" {
  foil = read(sample.replace(`"to": 125, "step": 20`, `"to": 80.002, "step": 0.001`))
  expect foil.depths_nm.list() == [80, 80.001, 80.002]
}

test "a mistake is reported with its place" {
  (right, wrong, path) = each(
    (`1000`, `-1000`, "period_nm"),
    (`"to": 125`, `"to": 70`, "depths_nm"),
    (`"step": 20`, `"step": 0`, "depths_nm.step"),
    (`"aluminum"`, `"cheese"`, "coatings[0].material"),
    (`1.8`, `0.9`, "coatings[1].material.clear"),
    (`0.1`, `-0.1`, "coatings[2].material.metal.damping_ev"),
    (`[532, 632.8]`, `[]`, "wavelengths_nm"),
    (`[532, 632.8]`, `[532, 532.0]`, "wavelengths_nm"),
    (`"wavelengths_nm"`, `"wavelength_nm"`, "wavelength_nm"),
  )
  _ = read(sample.replace(right, wrong)) catch error {
    expect error.path == path
    return
  }

  panic("the mistake was accepted")
}
