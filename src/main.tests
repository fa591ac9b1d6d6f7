// These tests run the real main on a simulated machine.
import json
import server/scenarios { CommandResult, run_command, start_command }
import ./foil_file { FoilFile }

// Bare film on a coarse grid, which is quick to run.
const film = FoilFile {
  period_nm: "700",
  profile: `"sawtooth"`,
  coatings: "[]",
  depths_nm: `{"from": 100, "to": 200, "step": 100}`,
  wavelengths_nm: "[650]",
  beam_order: "-1",
  grid_nm: "40",
}

// It has so few electrons that the film's grid resolves its skin.
const faint_metal = `{"metal": {"plasma_ev": 1, "damping_ev": 1}}`

fn one_coating(material: Str, thickness_nm: Int) -> Text {
  `[{"material": ` + material + `, "thickness_nm": ` + "{thickness_nm}}]"
}

const film_report = `
  Cells of 38.889 nm, and time steps of 90.807 as.
  Along and across are the electric field's direction, relative to the grooves.

  Depth 100 nm
   color  light        order   angle  brightness    along   across
  650 nm  reflected       -1  -68.2°       0.55%    0.62%    0.47%
  650 nm  reflected        0    0.0°       2.67%    2.79%    2.55%
  650 nm  reflected        1   68.2°       0.14%    0.15%    0.13%
  650 nm  transmitted     -1  -38.2°       0.87%    1.45%    0.29%
  650 nm  transmitted      0    0.0°      95.15%   93.99%   96.31%
  650 nm  transmitted      1   38.2°       0.62%    1.00%    0.25%
  650 nm  absorbed                         0.00%    0.00%    0.00%
  650 nm  total                          100.00%  100.00%  100.00%

  Depth 200 nm
   color  light        order   angle  brightness    along   across
  650 nm  reflected       -1  -68.2°       2.46%    2.94%    1.97%
  650 nm  reflected        0    0.0°       0.86%    1.11%    0.61%
  650 nm  reflected        1   68.2°       0.17%    0.23%    0.11%
  650 nm  transmitted     -1  -38.2°       3.73%    5.85%    1.60%
  650 nm  transmitted      0    0.0°      90.36%   86.25%   94.46%
  650 nm  transmitted      1   38.2°       2.43%    3.61%    1.25%
  650 nm  absorbed                         0.00%    0.00%    0.00%
  650 nm  total                          100.00%  100.00%  100.00%

  Reflected order -1, averaged over the colors, as the stamp loses 10% of its depth
   depth    new   worn  sensitivity
  100 nm  0.55%  0.43%       21.86%
  200 nm  2.46%  2.01%       18.00%  chosen

  Least sensitive to wear: 200 nm

  `

fn with_tool(scene: fn()) {
  scenarios.run(main, autostart: false, files: [("film.json", film.json())], scene)
}

fn run_report(foil: FoilFile) -> CommandResult { run_command("-", input: foil.json()) }

fn run_json(foil: FoilFile) -> CommandResult { run_command("--json -", input: foil.json()) }

test "each beam is reported, and a depth is chosen" with scenarios {
  with_tool(() => {
    expect run_command("film.json") == CommandResult { stdout: film_report }
  })
}

test "JSON has the same results, and the worn stamp's too" with scenarios {
  with_tool(() => {
    results = json.parse(run_command("--json film.json").stdout)
    expect results.at("chosen_depth_nm").float() == 200.0
    depth = results.at("depths").item(1)
    expect depth.at("status").text() == "usable"
    expect depth.at("sensitivity").float().is_near(0.1800, 5e-5)
    expect depth.at("worn").at("depth_nm").float() == 180.0

    (new, worn) = (depth.at("new").at("colors").item(0), depth.at("worn").at("colors").item(0))
    beam = new.at("beams").item(3)
    expect beam.at("side").text() == "transmitted" and beam.at("order").int() == -1
    expect beam.at("angle_degrees").float().is_near(-38.2, 0.05)
    expect beam.at("brightness").at("along").float().is_near(0.0585, 5e-5)
    expect beam.at("brightness").at("across").float().is_near(0.0160, 5e-5)
    expect new.at("reflected").at("unpolarized").float().is_near(0.0349, 2e-4)
    expect worn.at("beams").item(0).at("brightness").at("unpolarized").float().is_near(0.0201, 5e-5)
  })
}

test "a beam that's too dim gets no depth" with scenarios {
  invisible = FoilFile { ..film, base_index: "1" }
  with_tool(() => {
    result = run_json(invisible)
    expect result.exit_code == 1
    expect result.stdout.contains(`"chosen_depth_nm":null`)
    expect result.stdout.count(`"status":"too_dim","sensitivity":null`) == 2
    expect run_report(invisible).stdout.count("too dim to choose") == 2
  })
}

test "a foil whose light never balances gets no depth" with scenarios {
  guide = FoilFile {
    ..film,
    coatings: one_coating(`"zinc_sulfide"`, 100),
    grid_nm: "25",
    max_wait_fs: "1",
  }

  with_tool(() => {
    result = run_report(guide)
    expect result.exit_code == 1
    expect result.stdout.count("doesn't balance: 650 nm adds up to") == 2
    expect result.stdout.count("stopped by max_wait_fs") == 2
    expect result.stdout.ends_with("\nNo depth can be chosen.\n")
  })
}

test "a grazing beam is named when a run doesn't balance" with scenarios {
  grazed = FoilFile {
    ..film,
    wavelengths_nm: "[650, 700]",
    base_index: "2.5",
    grid_nm: "25",
    max_wait_fs: "100",
  }

  with_tool(() => {
    result = run_report(grazed)
    expect result.stdout.contains("doesn't balance: 700 nm")
    expect result.stdout.contains("\nAt 700 nm, reflected order 1 grazes the foil")
    expect not result.stdout.contains("90.0°")
  })
}

// This is the coarsest grid that's allowed. The first transmitted beam grazes the foil at 750 nm.
const coarse_film = FoilFile {
  period_nm: "500",
  profile: `"square"`,
  coatings: "[]",
  depths_nm: `{"from": 300, "to": 300, "step": 1}`,
  wavelengths_nm: "[756]",
  beam_order: "0",
  grid_nm: "50",
}

test "a beam that only a coarse grid lets out is named too" with scenarios {
  with_tool(() => {
    report = run_report(coarse_film).stdout
    expect report.contains("doesn't balance: 756 nm")
    expect report.contains("\nAt 756 nm, transmitted order 1 ")
  })
}

// Bare film traps no light, so only a beam near the foil's surface can upset its balance.
test "a bare film that doesn't balance always has a beam named, on any grid" with scenarios {
  set_time_limit(120s)
  (grid, wavelength) = (each(50, 42, 30), 750 + each(0..8) * 2)
  foil = FoilFile { ..coarse_film, wavelengths_nm: "[{wavelength}]", grid_nm: "{grid}" }
  with_tool(() => {
    report = run_report(foil).stdout
    expect report.contains("doesn't balance")
      == report.contains("\nAt {wavelength} nm, transmitted order 1 ")
  })
}

test "a refusal says what would be accepted" with scenarios {
  (foil, message) = each(
    (
      FoilFile { ..film, time_step_as: "92" },
      "a time step of 92.000 as is unstable: on this grid, time_step_as can be at most 91.725",
    ),
    (
      FoilFile { ..film, coatings: one_coating(`{"clear": 1.2}`, 75) },
      "coating 1 is 75 nm thick, which the grid can't resolve: that takes a grid_nm of at most 37.5",
    ),
    (
      FoilFile { ..film, coatings: one_coating(`{"clear": 1.2}`, 79) },
      "coating 1 is 75.96 nm thick across the steepest slope, which the grid can't resolve: that takes a grid_nm of at most 37.98",
    ),
    (
      FoilFile { ..film, coatings: one_coating(faint_metal, 120) },
      "at a depth of 200 nm, once the stamp is worn, a wall leaves a neck or a gap of 58.109 nm in the coatings, which the grid can't resolve: that takes a grid_nm of at most 29.054",
    ),
    (
      FoilFile { ..film, depths_nm: `{"from": 50, "to": 200, "step": 100}` },
      "the shallowest groove wears down to 45 nm, which the grid can't resolve: that takes a grid_nm of at most 22.5",
    ),
    (
      FoilFile { ..film, profile: `{"points": [[0, 0], [0.05, 1], [0.1, 0]]}` },
      "the profile has a ridge or a groove 70 nm wide, which the grid can't resolve: that takes a grid_nm of at most 35",
    ),
    (
      FoilFile { ..film, wavelengths_nm: "[450]" },
      "the grid is too coarse for 450 nm light in these materials: that takes a grid_nm of at most 30",
    ),
    (
      FoilFile { ..film, beam_order: "2" },
      "no color has a reflected beam of order 2: choose another beam_order, such as 0",
    ),
  )
  with_tool(() => {
    expect run_report(foil) == CommandResult { exit_code: 2, stderr: "grooves: {message}\n" }
  })
}

test "a pinched depth is skipped in a range, and refused alone" with scenarios {
  foil = FoilFile {
    ..film,
    profile: `"square"`,
    coatings: one_coating(faint_metal, 905),
    depths_nm: `{"from": 780, "to": 1000, "step": 220}`,
  }

  alone = FoilFile { ..foil, depths_nm: `{"from": 1000, "to": 1000, "step": 220}` }
  with_tool(() => {
    report = run_report(foil).stdout
    expect report.contains("not run: a wall leaves a neck or a gap of 5 nm when worn\n")
    expect not report.contains("Depth 1000 nm") and report.ends_with(": 780 nm\n")
    expect run_json(foil).stdout
      .contains(`"skipped":[{"depth_nm":1000.000,"stamp":"worn","pinch_nm":5.000}]`)
    expect run_report(alone) == CommandResult {
      exit_code: 2,
      stderr: "grooves: at a depth of 1000 nm, once the stamp is worn, a wall leaves a neck or a gap of 5 nm in the coatings, which the grid can't resolve: that takes a grid_nm of at most 2.5\n",
    }
  })
}

test "a dim beam under a metal gets the last warning, in the JSON too" with scenarios {
  foil = FoilFile {
    ..film,
    profile: `"square"`,
    coatings: one_coating(faint_metal, 120),
    depths_nm: "[300, 800]",
  }

  warning = "the chosen beam is only 1.66% bright, so its sensitivity can be several points off. "
    + "Check beam_order, and try a finer grid."
  with_tool(() => {
    expect run_report(foil).stdout
      .ends_with("\nWarning: {warning}\n\nLeast sensitive to wear: 800 nm\n")
    expect run_json(foil).stdout.ends_with(`","` + warning + "\"]}\n")
  })
}

test "a foil is refused if every depth would be skipped" with scenarios {
  foil = FoilFile {
    period_nm: "600",
    profile: `"square"`,
    coatings: one_coating(`"aluminum"`, 30),
    depths_nm: `{"from": 30, "to": 40, "step": 10}`,
    wavelengths_nm: "[532]",
  }

  with_tool(() => {
    expect run_report(foil) == CommandResult {
      exit_code: 2,
      stderr: "grooves: at a depth of 40 nm, once the stamp is worn, a wall leaves a neck or a gap of 6 nm in the coatings, which the grid can't resolve: that takes a grid_nm of at most 3\n",
    }

    alone = FoilFile { ..foil, depths_nm: `{"from": 30, "to": 30, "step": 10}` }
    expect run_report(alone) == CommandResult {
      exit_code: 2,
      stderr: "grooves: at a depth of 30 nm, a wall leaves a neck or a gap of 0 nm in the coatings, which the grid can't resolve: that takes cells finer than the least grid_nm, which is 0.1\n",
    }
  })
}

test "if every depth is pinched, the refusal names the one that's nearest to running"
    with scenarios {
  foil = FoilFile {
    period_nm: "600",
    profile: `"square"`,
    coatings: one_coating(`"aluminum"`, 100),
    depths_nm: "[100, 94, 97]",
    wavelengths_nm: "[532]",
  }

  with_tool(() => {
    expect run_report(foil) == CommandResult {
      exit_code: 2,
      stderr: "grooves: at a depth of 94 nm, a wall leaves a neck or a gap of 6 nm in the coatings, which the grid can't resolve: that takes a grid_nm of at most 3\n",
    }
  })
}

test "a foil is refused for the first of its faults, and for its time step last" with scenarios {
  (foil, message) = each(
    // The grid is too coarse, no color has the beam, both depths are pinched and the step is long.
    (
      FoilFile {
        period_nm: "600",
        profile: `"square"`,
        coatings: one_coating(`"aluminum"`, 100),
        depths_nm: "[100, 97]",
        wavelengths_nm: "[532]",
        beam_order: "2",
        grid_nm: "10",
        time_step_as: "30",
      },
      "the grid is too coarse for 532 nm light in these materials: that takes a grid_nm of at most 8.208",
    ),
    (
      FoilFile {
        period_nm: "600",
        profile: `"square"`,
        coatings: one_coating(`"aluminum"`, 100),
        depths_nm: "[100, 97]",
        wavelengths_nm: "[532]",
        time_step_as: "30",
      },
      "at a depth of 97 nm, a wall leaves a neck or a gap of 3 nm in the coatings, which the grid can't resolve: that takes a grid_nm of at most 1.5",
    ),
    (
      FoilFile {
        period_nm: "1000",
        profile: `"sine"`,
        coatings: one_coating(`"aluminum"`, 30),
        depths_nm: "[160]",
        time_step_as: "9.4",
      },
      "a time step of 9.400 as is unstable: on this grid, time_step_as can be at most 9.376",
    ),
  )
  with_tool(() => {
    expect run_report(foil) == CommandResult { exit_code: 2, stderr: "grooves: {message}\n" }
  })
}

test "a coat has to be thick enough alone, even on another of its material" with scenarios {
  foil = FoilFile {
    period_nm: "800",
    profile: `"triangle"`,
    coatings: `
      [{"material": "aluminum", "thickness_nm": 30},
      {"material": "aluminum", "thickness_nm": 9}]
      `,
    depths_nm: "[100, 300, 200]",
  }

  with_tool(() => {
    expect run_report(foil) == CommandResult {
      exit_code: 2,
      stderr: "grooves: coating 2 is 7.2 nm thick across the steepest slope, which the grid can't resolve: that takes a grid_nm of at most 3.6\n",
    }
  })
}

test "life adds its table and its last line, and changes nothing else" with scenarios {
  foil = FoilFile {
    ..film,
    life: `{"tolerance_percent": 20, "step_percent": 10, "limit_percent": 15}`,
  }

  table = `
    Life in steps of 10% up to 15%, with at most 20% drift and at least 0% brightness
     depth  life   drift
    100 nm    0%   0.00%  ends at 10%: drifts 21.86%
    200 nm   10%  18.00%  lasts to the limit; longest
    `
  stdout =
    film_report.replace("\nLeast", "\n{table}\n\nLeast") + "Longest life: 200 nm, to 10% wear\n"
  with_tool(() => { expect run_report(foil) == CommandResult { stdout } })
}

test "the exit code is 1 if no depth lasts one step, though one is still chosen" with scenarios {
  with_tool(() => {
    result = run_report(FoilFile { ..film, life: `{"tolerance_percent": 1, "limit_percent": 2}` })
    expect result.exit_code == 1
    expect result.stdout.ends_with("\nLeast sensitive to wear: 200 nm\nNo depth lasts one step.\n")
  })
}

test "with no depth to follow, life still has its headings, and the hints come once"
    with scenarios {
  headings = `
    Life in steps of 2% up to 30%, with at most 5% drift and at least 0% brightness
    depth  life  drift
    `
  with_tool(() => {
    plain = run_report(coarse_film).stdout
    stdout = plain.replace("\nAt 756", "\n\n{headings}\nAt 756") + "No depth lasts one step.\n"
    expect run_report(FoilFile { ..coarse_film, life: `{"tolerance_percent": 5}` })
      == CommandResult { exit_code: 1, stdout }
  })
}

test "life only adds to the end of the JSON" with scenarios {
  foil = each(film, coarse_film)
  with_tool(() => {
    plain = run_json(foil).stdout
    expect not plain.contains("life")
    asked = FoilFile {
      ..foil,
      life: `{"tolerance_percent": 20, "step_percent": 7, "limit_percent": 14}`,
    }

    expect run_json(asked).stdout
      .starts_with(plain.trim_suffix("}\n") + `,"life":{"chosen_depth_nm":`)
  })
}

test "JSON has null for a life that nothing ends, and if no life is named" with scenarios {
  with_tool(() => {
    lasting = FoilFile { ..film, life: `{"tolerance_percent": 100, "limit_percent": 2}` }
    expect run_json(lasting).stdout.count(`"life_percent":2.00,"ended_by":null`) == 2

    result = run_json(FoilFile { ..film, life: `{"tolerance_percent": 1, "limit_percent": 2}` })
    expect result.exit_code == 1 and result.stdout.contains(`"life":{"chosen_depth_nm":null,`)
    expect result.stdout.count(`"life_percent":0.00,"ended_by":"drift"`) == 2
    expect result.stdout.count(`"wear_percent":2.00`) == 2
  })
}

test "a foil is refused if a groove would wear to under two cells during its life" with scenarios {
  foil = FoilFile {
    period_nm: "600",
    profile: `"sine"`,
    coatings: one_coating(`"aluminum"`, 30),
    depths_nm: `{"from": 10, "to": 100, "step": 30}`,
    wavelengths_nm: "[532]",
    life: `{"tolerance_percent": 5, "step_percent": 4}`,
  }

  with_tool(() => {
    expect run_report(foil) == CommandResult {
      exit_code: 2,
      stderr: "grooves: the shallowest groove wears down to 7.2 nm, which the grid can't resolve: that takes a grid_nm of at most 3.6\n",
    }
  })
}

test "a list of a range's depths gets the range's report" with scenarios {
  with_tool(() => {
    expect run_report(FoilFile { ..film, depths_nm: "[100, 200]" })
      == CommandResult { stdout: film_report }
  })
}

test "a depth that's listed twice has two rows, and only the first is marked" with scenarios {
  life = `{"tolerance_percent": 20, "step_percent": 10, "limit_percent": 15}`
  foil = FoilFile { ..film, depths_nm: "[200, 100, 200]", life }
  ending = `
     depth    new   worn  sensitivity
    200 nm  2.46%  2.01%       18.00%  chosen
    100 nm  0.55%  0.43%       21.86%
    200 nm  2.46%  2.01%       18.00%

    Life in steps of 10% up to 15%, with at most 20% drift and at least 0% brightness
     depth  life   drift
    200 nm   10%  18.00%  lasts to the limit; longest
    100 nm    0%   0.00%  ends at 10%: drifts 21.86%
    200 nm   10%  18.00%  lasts to the limit

    Least sensitive to wear: 200 nm
    Longest life: 200 nm, to 10% wear

    `
  with_tool(() => {
    result = run_report(foil)
    expect result.exit_code == 0 and result.stdout.ends_with(ending)
    expect result.stdout.count("\nDepth 200 nm\n") == 2
  })
}

test "an empty list, or an entry that's no length, is refused by name" with scenarios {
  foil = FoilFile {
    period_nm: "600",
    profile: `"sine"`,
    coatings: one_coating(`"aluminum"`, 30),
    depths_nm: "[]",
    wavelengths_nm: "[532]",
    grid_nm: "6",
  }

  (depths_nm, message) = each(
    ("[]", `"depths_nm": needs at least one depth`),
    ("[120, 148.2505]", `"depths_nm[1]": must have at most 3 digits after the point`),
  )
  with_tool(() => {
    expect run_report(FoilFile { ..foil, depths_nm })
      == CommandResult { exit_code: 2, stderr: "grooves: -: {message}\n" }
  })
}

test "a file that's missing or wrong is refused" with scenarios {
  with_tool(() => {
    expect run_command("x")
      == CommandResult { exit_code: 2, stderr: "grooves: \"x\": no such file or folder\n" }
    expect run_report(FoilFile { ..film, period_nm: "0" }) == CommandResult {
      exit_code: 2,
      stderr: "grooves: -: \"period_nm\": must be 0.1 to 100000\n",
    }

    expect run_command("").exit_code == 2
    expect run_command("--help").stdout.contains("usage")
  })
}

test "a reader that goes away ends the tool with 141" with scenarios {
  with_tool(() => {
    process = start_command("film.json")
    process.close_output()
    expect process.wait_for_exit(1m) == 141
  })
}
