import math
import ./foil { Coating, Foil }
import ./profile { Profile }
import ./samples { hologram }
import ./strips { Sample }

const thin_absorber = Absorber { rows: 2, frequency: 0.1 }

fn two_coatings(profile: Profile) -> Plan {
  coatings: List<Coating> = [
    Coating { material: :aluminum, thickness_nm: 31.3 },
    Coating { material: :clear(2), thickness_nm: 43.1 },
  ]
  Plan(Foil { ..hologram(), period_nm: 250, profile, coatings, cover_index: 1.2 })
}

// The edges are only averaged in a foil with no metal.
fn averaged_plan(profile: Profile, sample: Sample) -> Plan {
  var foil = copy two_coatings(profile).foil()
  if sample != :center { foil.coatings[0].material = :zinc_sulfide }
  Plan(foil)
}

fn each_profile() -> Profile { each(Profile.sine, :triangle, :square, :sawtooth) }

test "the grid holds as much of each material as the foil does" {
  plan = two_coatings(each_profile())
  mesh = Mesh(plan, 71.7, thin_absorber)
  filling = mesh.averaged().filling(:center)

  // Every named profile fills half of its depth. These heights are in nanometers.
  base = 5.0 * 5.0 + 71.7 / 2.0
  cover = F64(mesh.grid.rows) * 5.0 - base - 31.3 - 43.1
  expected = base * 2.25 + 31.3 + 43.1 * 4.0 + cover * 1.44
  expect (math.sum(filling.permittivity) * 5.0 / 50.0).is_near(expected, 1e-3)

  aluminum = plan.foil().media()[1].plasma_frequency() * stability.light_travel(plan.time_step)
  metal_cells = math.sum_of(filling.electrons, electrons => electrons.density) / aluminum.powi(2)
  expect (metal_cells * 5.0 / 50.0).is_near(31.3, 1e-9)
}

test "the light is measured and made clear of the foil" {
  sample = each(Sample.center, :left_edge, :lower_edge)
  plan = averaged_plan(each_profile(), sample)
  mesh = Mesh(plan, each(Nanometers.units(70_600), 71.7), thin_absorber)
  filling = mesh.averaged().filling(sample)

  // A pair's lower edge is beyond the pair, so only the one between its rows has to be clear.
  first_in_cover = (mesh.cover_row + Int(sample == :lower_edge)) * 50
  expect filling.permittivity[..(mesh.base_row + 2) * 50].all(value => value.is_near(2.25, 1e-12))
  expect filling.permittivity[first_in_cover..].all(value => value.is_near(1.44, 1e-12))
  expect mesh.grid.absorber.stretch_at(F64(mesh.source_row) + 0.5, mesh.grid.rows) is none
}

test "a symmetric groove stays symmetric, even with its walls on the centers of cells" {
  sample = each(Sample.center, :left_edge, :lower_edge)
  plan = averaged_plan(each(Profile.sine, :square), sample)
  permittivity = Mesh(plan, 71.7, thin_absorber).averaged().filling(sample).permittivity
  for row in permittivity.chunks(50) {
    for column in 0..50 {
      mirrored = if sample == :left_edge { (50 - column) % 50 } else { 49 - column }
      expect row[column].is_near(row[mirrored], 1e-9)
    }
  }
}

test "the triangles leave plain rows for the light to be measured in" {
  plan = two_coatings(each_profile())
  mesh = Mesh(plan, each(Nanometers.units(70_600), 71.7), thin_absorber)
  network = mesh.fitted()
  (base_end, cover_start) = ((mesh.base_row + 2) * 50, mesh.cover_row * 50)
  for filling in [network.left_edges, network.lower_edges] {
    expect filling.permittivity[..base_end].all(value => value.is_near(2.25, 1e-12))
    expect filling.permittivity[cover_start..].all(value => value.is_near(1.44, 1e-12))
  }

  areas = network.centers.permittivity
  expect (areas[..base_end] + areas[cover_start..]).all(area => area == 1.0)
  expect network.links.ends.all(
    ((from, to)) => base_end <= min(from, to) and max(from, to) < cover_start
  )
}
