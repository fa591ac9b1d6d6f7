import ./foil_file { FoilFile }

const sample = FoilFile {
  period_nm: "1000",
  profile: `{"points": [[0, 0], [0.8, 1]]}`,
  depths_nm: `{"from": 80, "to": 125, "step": 20}`,
  coatings: `
    [
      {"material": "aluminum", "thickness_nm": 30},
      {"material": {"clear": 1.8}, "thickness_nm": 62.5},
      {"material": {"metal": {"plasma_ev": 9, "damping_ev": 0.1}}, "thickness_nm": 10}
    ]
    `,
  wavelengths_nm: "[532, 632.8]",
}

// Returns where the file's mistake is reported, or none if it's accepted.
fn place_of_mistake(source: Str) -> Text? {
  _ = read(source) catch error { return error.path }
  none
}

test "a file is read, with defaults for what it leaves out" {
  foil = read(sample.json())
  expect foil.depths_nm.list() == [80, 100, 120]
  expect foil.wavelengths_nm == [532, 632.8]
  expect foil.grid_nm == 4
  expect foil.worn_depth(125) == 112.5
  expect foil.media() == [
    material.clear(1.5),
    Material.aluminum.drude(),
    material.clear(1.8),
    Drude { index: 1, plasma_ev: 9, damping_ev: 0.1 },
    material.clear(1),
  ]
}

test "depths may be a picometer apart" {
  foil = read(FoilFile { ..sample, depths_nm: `{"from": 80, "to": 80.002, "step": 0.001}` }.json())
  expect foil.depths_nm.list() == [80, 80.001, 80.002]
}

test "a list keeps its order and its repeats" {
  file = FoilFile { ..sample, depths_nm: "[171.5, 100000, 120, 0.1, 148.255, 120]" }
  depths = read(file.json()).depths_nm
  expect depths.list() == [171.5, 100_000, 120, 0.1, 148.255, 120]
  expect depths.ascending() == [0.1, 120, 120, 148.255, 171.5, 100_000]
  expect depths.shallowest() == 0.1 and depths.deepest() == 100_000
  expect read(FoilFile { ..sample, depths_nm: "[133.333]" }.json()).depths_nm.list() == [133.333]
}

test "a mistake in a list is reported with its place" {
  (depths_nm, path) = each(
    ("[]", "depths_nm"),
    ("120", "depths_nm"),
    ("null", "depths_nm"),
    ("[0.099, 120]", "depths_nm[0]"),
    ("[120, -120]", "depths_nm[1]"),
    ("[120, 100000.001]", "depths_nm[1]"),
    ("[120, 148.2505]", "depths_nm[1]"),
    ("[120, null]", "depths_nm[1]"),
    (`[120, "deep"]`, "depths_nm[1]"),
    ("[[120]]", "depths_nm[0]"),
  )
  expect place_of_mistake(FoilFile { ..sample, depths_nm }.json()) == path
}

test "a mistake is reported with its place" {
  (file, path) = each(
    (FoilFile { ..sample, period_nm: "-1000" }, "period_nm"),
    (FoilFile { ..sample, depths_nm: `{"from": 80, "to": 70, "step": 20}` }, "depths_nm"),
    (FoilFile { ..sample, depths_nm: `{"from": 80, "to": 125, "step": 0}` }, "depths_nm.step"),
    (FoilFile { ..sample, wavelengths_nm: "[]" }, "wavelengths_nm"),
    (FoilFile { ..sample, wavelengths_nm: "[532, 532.0]" }, "wavelengths_nm"),
  )
  expect place_of_mistake(file.json()) == path
}

test "a mistake in a material is reported with its coating's place" {
  (materials, path) = each(
    ([`"cheese"`, `"silver"`, `"silver"`], "coatings[0].material"),
    ([`"silver"`, `{"clear": 0.9}`, `"silver"`], "coatings[1].material.clear"),
    (
      [`"silver"`, `"silver"`, `{"metal": {"plasma_ev": 9, "damping_ev": -0.1}}`],
      "coatings[2].material.metal.damping_ev",
    ),
  )
  coats = materials.map(written => `{"thickness_nm": 30, "material": ` + written + "}")
  expect place_of_mistake(FoilFile { ..sample, coatings: "[{coats.join(", ")}]" }.json()) == path
}

test "a misspelled field is a mistake" {
  file = `
    {"period_nm": 1000, "profile": "sine", "coatings": [], "depths_nm": [80], "wavelength_nm": [532]}
    `
  expect place_of_mistake(file) == "wavelength_nm"
}

test "life needs only its tolerance" {
  expect read(sample.json()).life is none
  file = FoilFile { ..sample, life: `{"tolerance_percent": 0.01}` }
  expect read(file.json()).life == LifeLimits {
    tolerance_percent: 0.01,
    least_brightness_percent: 0,
    step_percent: 2,
    limit_percent: 30,
  }
}

test "life's fields are accepted up to their edges" {
  life = each(
    `{"tolerance_percent": 100, "least_brightness_percent": 0}`,
    `{"tolerance_percent": 100, "least_brightness_percent": 100}`,
    `{"tolerance_percent": 100, "step_percent": 0.01, "limit_percent": 0.01}`,
    `{"tolerance_percent": 100, "step_percent": 99.99, "limit_percent": 99.99}`,
  )
  expect read(FoilFile { ..sample, life }.json()) succeeds
}

test "a mistake in life is reported with its place" {
  (life, path) = each(
    (`{"step_percent": 2}`, "life.tolerance_percent"),
    (`{"tolerance_percent": 0}`, "life.tolerance_percent"),
    (`{"tolerance_percent": 100.01}`, "life.tolerance_percent"),
    (`{"tolerance_percent": 5.001}`, "life.tolerance_percent"),
    (
      `{"tolerance_percent": 5, "least_brightness_percent": -0.01}`,
      "life.least_brightness_percent",
    ),
    (
      `{"tolerance_percent": 5, "least_brightness_percent": 100.01}`,
      "life.least_brightness_percent",
    ),
    (`{"tolerance_percent": 5, "step_percent": 0}`, "life.step_percent"),
    (`{"tolerance_percent": 5, "step_percent": 30.01}`, "life"),
    (`{"tolerance_percent": 5, "limit_percent": 1.99}`, "life"),
    (`{"tolerance_percent": 5, "limit_percent": 100}`, "life.limit_percent"),
    (`{"tolerance_percent": 5, "step": 2}`, "life.step"),
  )
  expect place_of_mistake(FoilFile { ..sample, life }.json()) == path
}

test "stages start at 0, and don't pass the limit" {
  limits = LifeLimits { tolerance_percent: 5, step_percent: 2.5, limit_percent: 7.5 }
  expect limits.stages() == [0, 2.5, 5, 7.5]
  expect LifeLimits { ..limits, limit_percent: 7.49 }.stages() == [0, 2.5, 5]
  expect LifeLimits { ..limits, limit_percent: 2.5 }.stages() == [0, 2.5]
}
