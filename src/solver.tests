import math
import /reference/optics { Layer, air, aluminum, film }
import /reference/rayleigh
import ./foil { Coating, Foil }
import ./material { Drude }
import ./profile
import ./samples { bare_film, coarse_grid_metal, hologram, only }

fn fraction(share: Int) -> F64 { F64(share) / 1e6 }

// With no depth, the period doesn't matter, so a few columns are enough.
fn flat_run(coatings: List<Coating>, cover_index: units.Index) -> Run {
  foil = Foil { ..hologram(), period_nm: 20, profile: :square, coatings, cover_index }
  run(Plan(foil), 0, each(Polarization.all))
}

test "bare film reflects what Fresnel says" {
  for budget in flat_run([], 1).budgets {
    expect budget.beams.map(beam => (beam.side, beam.order)) == [(:reflected, 0), (:transmitted, 0)]
    expect fraction(budget.leaving(:reflected)).is_near(0.04, 2e-4)
    expect fraction(budget.leaving(:transmitted)).is_near(0.96, 2e-4)
    expect budget.absorbed == 0
  }
}

test "a cover that matches the film reflects nothing" {
  for budget in flat_run([], 1.5).budgets { expect budget.leaving(:reflected) == 0 }
}

test "a quarter-wave coating cancels the reflection of its own color" {
  result = flat_run([Coating { material: :clear(1.225), thickness_nm: 108.571 }], 1)
  expect result.has_settled
  expect result.budgets[1].leaving(:reflected) < 5
  expect result.budgets[0].leaving(:reflected) > 1000
}

test "the heat in a metal is the light that's missing from the beams" {
  for budget in flat_run([Coating { material: :aluminum, thickness_nm: 12 }], 1).budgets {
    expect budget.absorbed > 100_000
    expect budget.excess().abs() < 10
  }
}

test "light that's still trapped when time runs out doesn't balance" {
  mirror = Coating { material: :silver, thickness_nm: 40 }
  coatings: List<Coating> = [mirror, Coating { material: :clear(1), thickness_nm: 480 }, mirror]
  cavity = Foil { ..hologram(), period_nm: 20, profile: :square, coatings, wavelengths_nm: [532] }

  hurried = run(Plan(Foil { ..cavity, max_wait_fs: 10 }), 0, :along)
  expect not hurried.has_settled and not hurried.budgets[0].is_balanced()

  patient = run(Plan(cavity), 0, :along)
  expect patient.has_settled and patient.budgets[0].is_balanced()
}

// Compares every beam in every color with the reference. `layers` describes the foil's media again.
fn expect_reference(
  foil: Foil,
  skew: F64,
  depth: Nanometers,
  layers: List<Layer>,
  polarization: Polarization,
  tolerance: F64,
) {
  result = run(Plan(foil), depth, polarization)
  expect result.has_settled
  for color, budget in result.budgets {
    problem = rayleigh.Problem {
      period: F64(foil.period_nm.units) / 1000.0,
      depth: F64(depth.units) / 1000.0,
      skew,
      layers,
      wavelength: F64(foil.wavelengths_nm[color].units) / 1000.0,
      is_magnetic_along_grooves: polarization == :across,
      orders: if depth == 0 { 0 } else { 8 },
    }

    rays = problem.beams()
    expect budget.beams.map(beam => (beam.side == :reflected, beam.order))
      == rays.map(ray => (ray.is_reflected, ray.order))
    for at, ray in rays {
      expect fraction(budget.beams[at].brightness).is_near(ray.brightness, tolerance)
    }

    expect budget.is_balanced()
  }
}

test "flat layers match the reference, with two metals sharing a cell" {
  coatings: List<Coating> = [
    Coating { material: :aluminum, thickness_nm: 10.7 },
    Coating { material: :silver, thickness_nm: 13.1 },
    Coating { material: :zinc_sulfide, thickness_nm: 61.3 },
  ]
  foil = Foil {
    ..hologram(),
    period_nm: 8,
    profile: :square,
    coatings,
    grid_nm: 2,
    cover_index: 1.3,
  }

  layers: List<Layer> = [
    film,
    aluminum(10.7),
    Layer { index: 2.16, plasma: 9.43, damping: 0.05, thickness: 13.1 },
    Layer { index: 2.38, thickness: 61.3 },
    Layer { index: 1.3 },
  ]
  expect_reference(foil, 0.0, 0, layers, each(Polarization.all), 0.001)
}

test "a thick coating's late echoes are waited for" {
  foil = Foil {
    ..hologram(),
    period_nm: 40,
    profile: :square,
    coatings: [Coating { material: :clear(1.6), thickness_nm: 6000 }],
    wavelengths_nm: [1300],
    grid_nm: 10,
  }

  layers: List<Layer> = [film, Layer { index: 1.6, thickness: 6000.0 }, air]
  expect_reference(foil, 0.0, 0, layers, :along, 0.001)
}

test "aluminum grooves match the reference" {
  set_time_limit(120s)

  (polarization, tolerance) = each((Polarization.along, 0.0005), (Polarization.across, 0.004))
  expect_reference(hologram(), 0.0, 100, [film, aluminum(30.0), air], polarization, tolerance)
}

test "lopsided clear grooves under a lacquer match the reference" {
  set_time_limit(120s)
  points = List.filled_by(200, at => {
    t = F64(at) / 200.0
    height = 0.5 - 0.5 * (math.tau * t).cos()
    (millionths(t + 0.1 * height), millionths(height))
  })

  foil = Foil {
    ..hologram(),
    profile: :points(points),
    coatings: [Coating { material: :zinc_sulfide, thickness_nm: 50 }],
    cover_index: 1.2,
    grid_nm: 8,
  }

  layers: List<Layer> = [film, Layer { index: 2.38, thickness: 50.0 }, Layer { index: 1.2 }]
  expect_reference(foil, 0.1, 100, layers, each(Polarization.all), 0.003)
}

fn millionths(value: F64) -> profile.Fraction {
  profile.Millionths.from_float(value, :half_even) else panic("it's finite")
}

test "a square metal groove changes smoothly as its top moves through a cell" {
  set_time_limit(120s)
  plan =
    Plan(Foil { ..hologram(), period_nm: 560, profile: :square, wavelengths_nm: [457], grid_nm: 8 })
  depths: List<Nanometers> = [80, 82, 84, 86, 88]
  budgets = depths.map(depth => run(plan, depth, :across).budgets[0])
  expect budgets.all(budget => budget.excess().abs() < 110)
  beam = budgets.map(budget => fraction(budget.brightness(:reflected, 1)))

  // If a level face could only move a whole cell at a time, this would stray by 0.018.
  for at in 1..4 {
    expect beam[at].is_near((beam[at - 1] + beam[at + 1]) / 2.0, 0.005)
  }
}

test "a symmetric metal groove lights both sides alike, however its corners fall on the grid" {
  set_time_limit(120s)
  foil = Foil {
    ..bare_film(),
    profile: each(profile.Profile.triangle, :square, :sine),
    coatings: [Coating { material: coarse_grid_metal, thickness_nm: 150 }],
    wavelengths_nm: [650],
    depths_nm: only(470),
    grid_nm: each(32, 30.8),
  }

  budget = run(Plan(foil), 470, :across).budgets[0]
  expect (budget.brightness(:reflected, 1) - budget.brightness(:reflected, -1)).abs() <= 1
}

type Tenths = Int where 0 <= it <= 10

// A thinner coating is refused, since it's under two cells across the steepest of these slopes.
type Thickness = Int where 137 <= it <= 200

test "a groove's mirror image swaps left and right, and both balance" (
  crest: Tenths,
  thickness: Thickness,
  is_metal: Bool,
  polarization: Polarization,
) {
  var drude = Drude { ..coarse_grid_metal.drude(), index: 1.2 }
  if not is_metal { drude.plasma_ev = 0 }

  // A metal is also refused unless it's two cells thicker than the wall at either extreme is high.
  height = if is_metal and crest % 10 == 0 { thickness + 77 } else { thickness }
  coating = Coating { material: :metal(drude), thickness_nm: Nanometers.units(height * 1000) }
  foil = Foil { ..bare_film(), coatings: [coating], wavelengths_nm: [650], depths_nm: only(150) }
  budgets = [crest, 10 - crest].map(tenths => {
    points: profile.Points = [(0, 0), (profile.Millionths.units(tenths * 100_000), 1), (1, 0)]
    run(Plan(Foil { ..foil, profile: :points(points) }), 150, polarization).budgets[0]
  })

  expect budgets.all(budget => budget.is_balanced())
  for beam in budgets[0].beams {
    expect (budgets[1].brightness(beam.side, -beam.order) - beam.brightness).abs() <= 1
  }
}
