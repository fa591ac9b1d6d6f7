import ./foil { Coating, Foil }
import ./samples { hologram }

fn fraction(share: Int) -> F64 { F64(share) / 1e6 }

// With no depth, the period doesn't matter, so a few columns are enough.
fn flat_run(coatings: List<Coating>, cover_index: units.Index) -> Run {
  foil = Foil { ..hologram(), period_nm: 20, profile: :square, coatings, cover_index }
  run(Plan(foil), 0, each(Polarization.all))
}

test "bare film reflects what Fresnel says" {
  for budget in flat_run([], 1).budgets {
    expect budget.beams.map(beam => (beam.side, beam.order)) == [(:reflected, 0), (:transmitted, 0)]
    expect fraction(budget.leaving(:reflected)).is_near(0.04, 2e-4)
    expect fraction(budget.leaving(:transmitted)).is_near(0.96, 2e-4)
    expect budget.absorbed == 0
  }
}

test "a cover that matches the film reflects nothing" {
  for budget in flat_run([], 1.5).budgets { expect budget.leaving(:reflected) == 0 }
}

test "a quarter-wave coating cancels the reflection of its own color" {
  result = flat_run([Coating { material: :clear(1.225), thickness_nm: 108.571 }], 1)
  expect result.has_settled
  expect result.budgets[1].leaving(:reflected) < 5
  expect result.budgets[0].leaving(:reflected) > 1000
}

test "the heat in a metal is the light that's missing from the beams" {
  for budget in flat_run([Coating { material: :aluminum, thickness_nm: 12 }], 1).budgets {
    expect budget.absorbed > 100_000
    expect budget.excess().abs() < 10
  }
}

test "light that's still trapped when time runs out doesn't balance" {
  mirror = Coating { material: :silver, thickness_nm: 40 }
  coatings: List<Coating> = [mirror, Coating { material: :clear(1), thickness_nm: 480 }, mirror]
  cavity = Foil { ..hologram(), period_nm: 20, profile: :square, coatings, wavelengths_nm: [532] }

  hurried = run(Plan(Foil { ..cavity, max_wait_fs: 10 }), 0, :along)
  expect not hurried.has_settled and not hurried.budgets[0].is_balanced()

  patient = run(Plan(cavity), 0, :along)
  expect patient.has_settled and patient.budgets[0].is_balanced()
}
