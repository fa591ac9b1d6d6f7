// Turns a fitted grid into the fillings for light whose electric field runs across the grooves.
import math
import ./fields { Fields, Grid, Links, Filling }
import ./material { Drude }
import ./mixture { Part }
import ./snapping { Cell }
import ./triangles { Bond, Fit }

// A weight this small is only rounding.
const least_weight = 1e-9

// In this file, `travel` is how far light goes in one step, in nanometers.
pub type Network {
  grid: Grid,
  pub readonly centers: Filling,
  pub readonly left_edges: Filling,
  pub readonly lower_edges: Filling,
  pub readonly links: Links,
}

pub fn Network.new(grid: Grid, fit: Fit, media: [Drude], travel: F64) -> Network {
  var left_edges = Filling { permittivity: [] }, lower_edges = Filling { permittivity: [] }
  var links = Links {}, loads = Map.of_pairs(fit.areas.map((cell, _) => (cell, 0.0)))
  for at in 0..grid.columns * grid.rows {
    cell = Cell { column: at % grid.columns, row: at / grid.columns }
    (left, lower) = (fit.edge(cell.moved(-1, 0), cell), fit.edge(cell.moved(0, -1), cell))
    add_sample(edit left_edges, left, media, travel)
    add_sample(edit lower_edges, lower, media, travel)
    for bond in [left, lower] { add_load(edit loads, bond, media, grid) }
  }

  for bond in fit.links().filter(link => link.weight.abs() >= least_weight) {
    links.ends.push((place(bond.pair.from, grid), place(bond.pair.to, grid)))
    add_sample(edit links.filling, bond, media, travel)
    add_load(edit loads, bond, media, grid)
  }

  needs = Map.of_pairs(loads.map((cell, load) => (cell, load * area_per_load(grid, media, travel))))

  // The magnetic field's inertia is the area that it fills.
  var centers = fields.vacuum(grid.columns * grid.rows)
  for cell, area in stable_areas(fit.areas, needs, grid) {
    centers.permittivity[place(cell, grid)] = area
  }

  Network { grid, centers, left_edges, lower_edges, links }
}

pub fn Network.fields(self) -> Fields { Fields(@grid, @centers, @left_edges, @lower_edges, @links) }

fn place(cell: Cell, grid: Grid) -> Size {
  cell.row * grid.columns + cell.wrapped(grid.columns).column
}

// A bond of twice the weight acts as a plain one would with half as much of the material in it.
fn add_sample(edit filling: Filling, bond: Bond, media: [Drude], travel: F64) {
  if bond.weight.abs() < least_weight {
    filling.permittivity.push(F64.infinity())
  } else {
    mixture.add_parallel(
      edit filling,
      [Part { material: media[bond.pair.medium], share: 1.0 / bond.weight }],
      travel,
    )
  }
}

// A center's load is how stiff its bonds are together. It's 4 in a vacuum on a plain grid.
fn add_load(edit loads: Map<Cell, F64>, bond: Bond, media: [Drude], grid: Grid) {
  for cell in [bond.pair.from.wrapped(grid.columns), bond.pair.to] {
    if edit loads.get(cell) is some(load) {
      load += max(bond.weight, 0.0) / media[bond.pair.medium].background_permittivity()
    }
  }
}

// By Gershgorin's theorem, the step is stable if every center has this much area for each unit of
// its load. For a plain center in a vacuum, that's the rule in stability.stet.
fn area_per_load(grid: Grid, media: [Drude], travel: F64) -> F64 {
  plasma = media.map(medium => medium.plasma_frequency()).max() else panic("no media")
  2.0 * grid.courant.powi(2) / (4.0 - (plasma * travel).powi(2))
}

// Gives each center the area that it needs, so that the triangles never call for a shorter step.
// Its neighbors give up as much if they can spare it, since area from nowhere would slow the light.
fn stable_areas(areas: Map<Cell, F64>, needs: Map<Cell, F64>, grid: Grid) -> Map<Cell, F64> {
  spares = Map.of_pairs(areas.map((cell, area) => (cell, area - needs[cell])))
  var left = copy areas
  for cell, spare in spares {
    if spare >= 0.0 { continue }
    lenders = cell.neighborhood()
      .map(other => other.wrapped(grid.columns))
      .filter(other => (spares.get(other) else 0.0) > least_weight)
    available = math.sum_of(lenders, lender => spares[lender])
    for lender in lenders { left[lender] += spare * spares[lender] / available }
  }

  Map.of_pairs(left.map((cell, area) => (cell, max(area, needs[cell]))))
}
