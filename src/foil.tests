const sample = `
  {
    "period_nm": 1000,
    "profile": {"points": [[0, 0], [0.8, 1]]},
    "depths_nm": {"from": 80, "to": 125, "step": 20},
    "coatings": [
      {"material": "aluminum", "thickness_nm": 30},
      {"material": {"clear": 1.8}, "thickness_nm": 62.5},
      {"material": {"metal": {"plasma_ev": 9, "damping_ev": 0.1}}, "thickness_nm": 10}
    ],
    "wavelengths_nm": [532, 632.8]
  }
  `

test "a file is read, with defaults for what it leaves out" {
  foil = read(sample)
  expect foil.depths_nm.list() == [80, 100, 120]
  expect foil.wavelengths_nm == [532, 632.8]
  expect foil.grid_nm == 4
  expect foil.worn_depth(125) == 112.5
  expect foil.media() == [
    material.clear(1.5),
    Material.aluminum.drude(),
    material.clear(1.8),
    Drude { index: 1, plasma_ev: 9, damping_ev: 0.1 },
    material.clear(1),
  ]
}

test "depths may be a picometer apart" {
  foil = read(sample.replace(`"to": 125, "step": 20`, `"to": 80.002, "step": 0.001`))
  expect foil.depths_nm.list() == [80, 80.001, 80.002]
}

fn with_depths(depths: Str) -> Foil {
  read(sample.replace(`{"from": 80, "to": 125, "step": 20}`, depths))
}

test "a list keeps its order and its repeats" {
  depths = with_depths("[171.5, 100000, 120, 0.1, 148.255, 120]").depths_nm
  expect depths.list() == [171.5, 100_000, 120, 0.1, 148.255, 120]
  expect depths.ascending() == [0.1, 120, 120, 148.255, 171.5, 100_000]
  expect depths.shallowest() == 0.1 and depths.deepest() == 100_000
  expect with_depths("[133.333]").depths_nm.list() == [133.333]
}

test "a mistake in a list is reported with its place" {
  (depths, path) = each(
    ("[]", "depths_nm"),
    ("120", "depths_nm"),
    ("null", "depths_nm"),
    ("[0.099, 120]", "depths_nm[0]"),
    ("[120, -120]", "depths_nm[1]"),
    ("[120, 100000.001]", "depths_nm[1]"),
    ("[120, 148.2505]", "depths_nm[1]"),
    ("[120, null]", "depths_nm[1]"),
    (`[120, "deep"]`, "depths_nm[1]"),
    ("[[120]]", "depths_nm[0]"),
  )
  _ = with_depths(depths) catch error {
    expect error.path == path
    return
  }

  panic("the mistake was accepted")
}

test "a mistake is reported with its place" {
  (right, wrong, path) = each(
    (`1000`, `-1000`, "period_nm"),
    (`"to": 125`, `"to": 70`, "depths_nm"),
    (`"step": 20`, `"step": 0`, "depths_nm.step"),
    (`"aluminum"`, `"cheese"`, "coatings[0].material"),
    (`1.8`, `0.9`, "coatings[1].material.clear"),
    (`0.1`, `-0.1`, "coatings[2].material.metal.damping_ev"),
    (`[532, 632.8]`, `[]`, "wavelengths_nm"),
    (`[532, 632.8]`, `[532, 532.0]`, "wavelengths_nm"),
    (`"wavelengths_nm"`, `"wavelength_nm"`, "wavelength_nm"),
  )
  _ = read(sample.replace(right, wrong)) catch error {
    expect error.path == path
    return
  }

  panic("the mistake was accepted")
}

fn with_life(fields: Str) -> Foil {
  read(sample.replace(`"profile"`, `"life": {` + fields + `}, "profile"`))
}

test "life needs only its tolerance" {
  expect read(sample).life is none
  expect with_life(`"tolerance_percent": 0.01`).life == LifeLimits {
    tolerance_percent: 0.01,
    least_brightness_percent: 0,
    step_percent: 2,
    limit_percent: 30,
  }
}

test "life's fields are accepted up to their edges" {
  fields = each(
    `"least_brightness_percent": 0`,
    `"least_brightness_percent": 100`,
    `"step_percent": 0.01, "limit_percent": 0.01`,
    `"step_percent": 99.99, "limit_percent": 99.99`,
  )
  expect with_life(`"tolerance_percent": 100, ` + fields) succeeds
}

test "a mistake in life is reported with its place" {
  (fields, path) = each(
    (`"step_percent": 2`, "life.tolerance_percent"),
    (`"tolerance_percent": 0`, "life.tolerance_percent"),
    (`"tolerance_percent": 100.01`, "life.tolerance_percent"),
    (`"tolerance_percent": 5.001`, "life.tolerance_percent"),
    (`"tolerance_percent": 5, "least_brightness_percent": -0.01`, "life.least_brightness_percent"),
    (`"tolerance_percent": 5, "least_brightness_percent": 100.01`, "life.least_brightness_percent"),
    (`"tolerance_percent": 5, "step_percent": 0`, "life.step_percent"),
    (`"tolerance_percent": 5, "step_percent": 30.01`, "life"),
    (`"tolerance_percent": 5, "limit_percent": 1.99`, "life"),
    (`"tolerance_percent": 5, "limit_percent": 100`, "life.limit_percent"),
    (`"tolerance_percent": 5, "step": 2`, "life.step"),
  )
  _ = with_life(fields) catch error {
    expect error.path == path
    return
  }

  panic("the mistake was accepted")
}

test "stages start at 0, and don't pass the limit" {
  limits = LifeLimits { tolerance_percent: 5, step_percent: 2.5, limit_percent: 7.5 }
  expect limits.stages() == [0, 2.5, 5, 7.5]
  expect LifeLimits { ..limits, limit_percent: 7.49 }.stages() == [0, 2.5, 5]
  expect LifeLimits { ..limits, limit_percent: 2.5 }.stages() == [0, 2.5]
}
