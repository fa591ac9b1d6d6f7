import ./foil { Coating, Percent }
import ./life { Reason }
import ./material { Drude, Material }
import ./profile { Profile }
import ./samples { bare_film, coarse_grid_metal, only, range }

test "each depth is run new and worn, in both polarizations" {
  plan = Plan(Foil { ..bare_film(), depths_nm: range(100, 200, 100) })
  ran = trials(run(plan))
  expect ran.map(trial => (trial.fresh.depth, trial.worn.depth)) == [(100, 90), (200, 180)]
  for embossing in ran.flat_map(trial => [trial.fresh, trial.worn]) {
    expect embossing.colors.map(color => color.wavelength) == [500, 650]
    expect embossing.colors[1].along == solver.run(plan, embossing.depth, :along).budgets[1]
    expect embossing.colors[1].across == solver.run(plan, embossing.depth, :across).budgets[1]
  }
}

test "a pinched depth is skipped, and the others get the figures that they'd get alone" {
  foil = Foil {
    ..bare_film(),
    profile: :square,
    depths_nm: range(100, 300, 100),
    coatings: [Coating { material: coarse_grid_metal, thickness_nm: 185 }],
    wavelengths_nm: [650],
  }

  expect run(Plan(foil)) == [
    :ran(try_depth(Plan(Foil { ..foil, depths_nm: only(100) }), 100)),
    :skipped(Pinch { depth: 200, stamp: :worn, size: 5 }),
    :ran(try_depth(Plan(Foil { ..foil, depths_nm: only(300) }), 300)),
  ]
}

test "a sawtooth mirror throws its light the way that its facets face" {
  set_time_limit(120s)

  // These facets rise toward larger x, so they face smaller x. Each is half a wavelength high.
  foil = Foil {
    ..bare_film(),
    period_nm: 2200,
    profile: :sawtooth,
    depths_nm: only(325),
    coatings: [
      Coating { material: :metal(Drude { plasma_ev: 5, damping_ev: 0.2 }), thickness_nm: 150 },
    ],
    wavelengths_nm: [650],
    grid_nm: 25,
  }

  color = emboss(Plan(foil), 325).colors[0]
  expect color.brightness(:reflected, -1) > 600_000
  expect color.brightness(:reflected, 1) < 50_000
}

test "a sine's steadiest depth is where its first order peaks" {
  set_time_limit(120s)

  // Scalar theory puts the peak of J1(2 pi depth / wavelength)² at 0.293 wavelengths, or 190 nm,
  // and wear matters least when the new and worn depths lie on either side of that.
  foil = Foil {
    ..bare_film(),
    period_nm: 3000,
    depths_nm: range(130, 270, 70),
    base_index: 2.5,
    wavelengths_nm: [650],
    grid_nm: 25,
  }

  plan = Plan(foil)
  expect wear.choose(run(plan), plan.criteria()) == 1
}

fn lives_of(foil: Foil) -> List<Life> {
  plan = Plan(foil)
  lives(plan, run(plan))
}

// A slow model of one stage, which runs the depth alone with that `wear_percent` and no `life`.
fn reading_alone(foil: Foil, depth: Length, loss: Loss) -> Reading {
  alone = Foil { ..foil, depths_nm: only(depth), wear_percent: max(loss, 0.01), life: none }
  plan = Plan(alone)
  trial = trials(run(plan))[0]
  :sensitivity(drift) = trial.verdict(plan.criteria()) else panic("bare film balances")
  embossing = if loss == 0 { trial.fresh } else { trial.worn }
  beams = embossing.colors.map(color => color.brightness(:reflected, 1))
  Reading { drift: if loss == 0 { 0 } else { drift }, brightness: beams.sum() / beams.size }
}

test "each stage has the figures that such a wear_percent gives" {
  life = LifeLimits { tolerance_percent: 100, step_percent: 5, limit_percent: 19.99 }
  foil = Foil { ..bare_film(), depths_nm: range(100.001, 250, 100), life }

  followed = lives_of(foil)
  expect followed.map(each_life => each_life.depth) == [100.001, 200.001]
  for each_life in followed {
    expect each_life.stages.map(stage => stage.wear) == [0, 5, 10, 15]
    expect each_life.ended_by is none
    for stage in each_life.stages {
      expect stage.reading() == reading_alone(foil, each_life.depth, stage.wear)
    }
  }
}

test "a life ends at the first stage that's beyond a limit" {
  // A groove this shallow dims steadily as it wears.
  foil = Foil { ..bare_film(), depths_nm: only(100) }
  reading = reading_alone(foil, 100, 6)
  (drift, brightness) =
    (Percent.units(reading.drift / 100), Percent.units(reading.brightness / 100))
  (life, reason): (LifeLimits, Reason) = each(
    (LifeLimits { tolerance_percent: drift - 0.01 }, Reason.drift(reading.drift)),
    (
      LifeLimits { tolerance_percent: 100, least_brightness_percent: brightness + 0.01 },
      Reason.brightness(reading.brightness),
    ),
  )
  [ended] = lives_of(Foil { ..foil, life }) else panic("there's one depth")
  expect ended.stages.map(stage => stage.wear) == [0, 2, 4, 6]
  expect ended.ended_by == reason and ended.length() == 4
}

test "a pinch ends a life though later stages are clear, and a skipped depth has none" {
  foil = Foil {
    ..bare_film(),
    profile: :square,
    depths_nm: range(500, 700, 200),
    coatings: [Coating { material: coarse_grid_metal, thickness_nm: 480 }],
    wavelengths_nm: [650],
    grid_nm: 25,
    life: LifeLimits { tolerance_percent: 100, step_percent: 30, limit_percent: 60 },
  }

  [ended] = lives_of(foil) else panic("one depth is skipped")
  expect ended.depth == 700 and ended.ended_by == :pinch(10) and ended.stages.size == 2
  expect pinch_in_groove(Plan(foil).layout, 280) is none
}

fn run_alone(foil: Foil, depth: Length) -> (Outcome, Life) {
  plan = Plan(Foil { ..foil, depths_nm: only(depth) })
  outcomes = run(plan)
  (outcomes[0], lives(plan, outcomes)[0])
}

test "in any order, each listed depth gets the outcome and the life that it would get alone" {
  set_time_limit(120s)

  // A wall pinches this at 800 nm. It takes 640 nm to be judged.
  foil = Foil {
    ..bare_film(),
    profile: :square,
    coatings: [Coating { material: coarse_grid_metal, thickness_nm: 725 }],
    wavelengths_nm: [650],
    life: LifeLimits { tolerance_percent: 100, step_percent: 5, limit_percent: 5 },
  }

  skipped = Outcome.skipped(Pinch { depth: 800, stamp: :worn, size: 5 })
  (shallow, shallow_life) = run_alone(foil, 640.5)
  (deep, deep_life) = run_alone(foil, 900)

  plan = Plan(Foil { ..foil, depths_nm: :listed([900, 800, 640.5]) })
  outcomes = run(plan)
  expect outcomes == [deep, skipped, shallow]
  expect lives(plan, outcomes) == [deep_life, shallow_life]

  reordered = Plan(Foil { ..foil, depths_nm: :listed([800, 640.5, 900]) })
  reordered_outcomes = run(reordered)
  expect reordered_outcomes == [skipped, shallow, deep]
  expect lives(reordered, reordered_outcomes) == [shallow_life, deep_life]
}

test "no depth is followed without life, or without a sensitivity" {
  life = LifeLimits { tolerance_percent: 100 }
  unbalanced = Foil { ..bare_film(), period_nm: 500, wavelengths_nm: [756], beam_order: 0, life }
  foil = each(
    bare_film(),
    Foil {
      ..bare_film(),
      coatings: [Coating { material: coarse_grid_metal, thickness_nm: 150 }],
      wavelengths_nm: [650],
      life,
    },
    Foil { ..bare_film(), base_index: 1, life },
    Foil { ..unbalanced, profile: :square, depths_nm: only(300), grid_nm: 50 },
  )
  expect lives_of(foil).is_empty()
}

table NamedProfile | profile: Profile {
  sine             | :sine
  square           | :square
  sawtooth         | :sawtooth
}

table Paint | material: Material {
  metal     | coarse_grid_metal
  clear     | :clear(1.6)
}

// A little over two cells, so that a coat isn't refused on a slope.
type CoatThickness = Nanometers where 90 <= it <= 200

// Returns none if the foil is refused.
fn outcomes_of(foil: Foil) -> List<Outcome>? {
  run(Plan(foil) catch _ { return none })
}

test "splitting a coating in two changes no figure or skip" (
  profile: NamedProfile,
  paint: Paint,
  lower: CoatThickness,
  upper: CoatThickness,
  neighbor: (Paint, CoatThickness)?,
  is_neighbor_below: Bool,
) {
  set_time_limit(120s)
  others: List<Coating> = if neighbor is some((other, thickness_nm)) {
    [Coating { material: other.material, thickness_nm }]
  } else {
    []
  }

  stacks: List<List<Length>> = [[lower + upper], [lower, upper]]
  [whole, split] = stacks.map(thicknesses => {
    coats = thicknesses.map(thickness_nm => Coating { material: paint.material, thickness_nm })
    outcomes_of(Foil {
      ..bare_film(),
      profile: profile.profile,
      coatings: if is_neighbor_below { others + coats } else { coats + others },
      depths_nm: :listed([100, 200]),
      wavelengths_nm: [650],
      max_wait_fs: 10,
    })
  }) else panic("there are two stacks")

  expect split == whole
}
