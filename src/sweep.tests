import ./foil { Coating, Depths }
import ./material
import ./samples { bare_film, only }

test "each depth is run new and worn, in both polarizations" {
  plan = Plan(Foil { ..bare_film(), depths_nm: Depths { from: 100, to: 200, step: 100 } })
  ran = trials(run(plan))
  expect ran.map(trial => (trial.fresh.depth, trial.worn.depth)) == [(100, 90), (200, 180)]
  for embossing in ran.flat_map(trial => [trial.fresh, trial.worn]) {
    expect embossing.colors.map(color => color.wavelength) == [500, 650]
    expect embossing.colors[1].along == solver.run(plan, embossing.depth, :along).budgets[1]
    expect embossing.colors[1].across == solver.run(plan, embossing.depth, :across).budgets[1]
  }
}

test "a pinched depth is skipped, and the others get the figures that they'd get alone" {
  metal = material.Drude { plasma_ev: 4, damping_ev: 0.3 }
  foil = Foil {
    ..bare_film(),
    profile: :square,
    depths_nm: Depths { from: 100, to: 300, step: 100 },
    coatings: [Coating { material: :metal(metal), thickness_nm: 185 }],
    wavelengths_nm: [650],
  }

  expect run(Plan(foil)) == [
    :ran(try_depth(Plan(Foil { ..foil, depths_nm: only(100) }), 100)),
    :skipped(Pinch { depth: 200, stamp: :worn, size: 5 }),
    :ran(try_depth(Plan(Foil { ..foil, depths_nm: only(300) }), 300)),
  ]
}

test "a sawtooth mirror throws its light the way that its facets face" {
  set_time_limit(120s)

  // These facets rise toward larger x, so they face smaller x. Each is half a wavelength high.
  foil = Foil {
    ..bare_film(),
    period_nm: 2200,
    profile: :sawtooth,
    depths_nm: only(325),
    coatings: [
      Coating {
        material: :metal(material.Drude { plasma_ev: 5, damping_ev: 0.2 }),
        thickness_nm: 150,
      },
    ],
    wavelengths_nm: [650],
    grid_nm: 25,
  }

  color = emboss(Plan(foil), 325).colors[0]
  expect color.brightness(:reflected, -1) > 600_000
  expect color.brightness(:reflected, 1) < 50_000
}

test "a sine's steadiest depth is where its first order peaks" {
  set_time_limit(120s)

  // Scalar theory puts the peak of J1(2 pi depth / wavelength)² at 0.293 wavelengths, or 190 nm,
  // and wear matters least when the new and worn depths lie on either side of that.
  foil = Foil {
    ..bare_film(),
    period_nm: 3000,
    depths_nm: Depths { from: 130, to: 270, step: 70 },
    base_index: 2.5,
    wavelengths_nm: [650],
    grid_nm: 25,
  }

  expect wear.choose(trials(run(Plan(foil))), 1) == 1
}
