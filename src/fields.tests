import math { tau }
import ./material
import ./stability { Attoseconds, Conditions }

const no_absorber = Absorber { rows: 0, frequency: 0.0 }

fn empty_fields(grid: Grid) -> Fields {
  filling = vacuum(grid.columns * grid.rows)
  Fields(grid, filling, filling, filling)
}

fn largest(values: [F64]) -> F64 {
  if not values.all(value => value.is_finite()) { return F64.infinity() }
  values.map(value => value.abs()).max() else panic("a row isn't empty")
}

// A burst of light with this period in steps, which is over after six periods.
fn burst(step: Int, period: F64) -> F64 {
  cycles = F64(step) / period - 3.0
  (tau * cycles).sin() * (-2.0 * cycles * cycles).exp()
}

test "a pulse travels at the speed of light in its medium" {
  index = each(1.0, 1.5)
  grid = Grid { columns: 1, rows: 400, courant: 0.5, absorber: no_absorber }
  glass = Filling { permittivity: List.filled(400, index * index) }
  var fields = if each(true, false) {
    Fields(grid, glass, vacuum(400), vacuum(400))
  } else {
    Fields(grid, vacuum(400), glass, glass)
  }

  var energy = 0.0, moment = 0.0
  for step in 0..750 {
    fields.step()
    fields.drive_row(200, _ => burst(step, 100.0))
    energy += fields.row(250)[0].powi(2)
    moment += fields.row(250)[0].powi(2) * F64(step)
  }

  expect (moment / energy).is_near(300.0 + 50.0 * index / 0.5, 1.0)
}

// Strikes one cell of a closed box, and returns how large the field has become much later.
fn ring(take fields: Fields) -> F64 {
  fields.drive_row(30, column => if column == 0 { 1.0 } else { 0.0 })
  for _ in 0..1000 { fields.step() }
  largest(fields.centers.values)
}

// The box is solid aluminum, with 8 nm cells.
fn ring_metal_box(step: stability.TimeStep, is_electric_at_centers: Bool) -> F64 {
  travel = stability.light_travel(step)
  density = (material.Material.aluminum.drude().plasma_frequency() * travel).powi(2)
  electrons = List.filled_by(4 * 60, at => Electrons { at, density, damping: 0.0 })
  (metal, space) = (Filling { ..vacuum(4 * 60), electrons }, vacuum(4 * 60))
  grid = Grid { columns: 4, rows: 60, courant: travel / 8.0, absorber: no_absorber }
  ring(
    if is_electric_at_centers {
      Fields(grid, metal, space, space)
    } else {
      Fields(grid, space, metal, metal)
    }
  )
}

test "the longest accepted step doesn't blow up, and one that's 0.2% longer does" {
  is_electric_at_centers = each(true, false)
  longest = stability.longest_step(Conditions { period: 32, columns: 4, highest_plasma: 15.6 })
  expect ring_metal_box(longest, is_electric_at_centers) < 10.0
  expect ring_metal_box(Attoseconds.units(longest.units * 1002 / 1000), is_electric_at_centers)
    > 1e9
}

test "a link does just what an edge between the same centers would" {
  grid = Grid { columns: 4, rows: 60, courant: 0.5, absorber: no_absorber }
  space = vacuum(4 * 60)
  metal = Filling {
    permittivity: List.filled(4 * 60, 2.0),
    electrons: List.filled_by(4 * 60, at => Electrons { at, density: 0.1, damping: 0.01 }),
  }

  no_edges = Filling { permittivity: List.filled(4 * 60, F64.infinity()) }
  ends: List<(Size, Size)> = List.filled_by(4 * 60, at => (at / 4 * 4 + (at + 3) % 4, at))
  var edged = Fields(grid, space, metal, space)
  var linked = Fields(grid, space, no_edges, space, Links { ends, filling: metal })
  expect linked.electrons() == edged.electrons()
  for step in 0..100 {
    edged.step()
    linked.step()
    edged.drive_row(30, column => burst(step, 10.0) * F64(column))
    linked.drive_row(30, column => burst(step, 10.0) * F64(column))
  }

  var expected = copy edged.centers.values, found = copy linked.centers.values
  edged.read_currents(edit expected)
  linked.read_currents(edit found)
  expect found.size == expected.size and largest(expected) > 0.01
  for at, value in found { expect value.is_near(expected[at], 1e-12) }
}

test "the absorber acts like open space, at any angle" {
  // The burst's wavelength is 20 cells, so these leave at 0°, 30° and 72°, and the last one clings.
  (columns, ripples) = each((1, 0), (40, 1), (21, 1), (16, 1))
  absorber = Absorber(20.0, tau / 40.0)
  var small = empty_fields(Grid { columns, rows: 2 * absorber.rows + 5, courant: 0.5, absorber })
  var large = empty_fields(Grid { columns, rows: 241, courant: 0.5, absorber: no_absorber })
  var peak = 0.0, error = 0.0
  for step in 0..480 {
    pattern = List.filled_by(columns, column => (tau * F64(ripples * column) / F64(columns)).cos())
    small.step()
    large.step()
    small.drive_row(absorber.rows + 2, column => burst(step, 40.0) * pattern[column])
    large.drive_row(120, column => burst(step, 40.0) * pattern[column])
    peak = max(peak, large.row(120)[0].abs())
    error = max(error, (small.row(absorber.rows + 2)[0] - large.row(120)[0]).abs())
  }

  expect error / peak < 1e-3
}
