import math
import ./profile { Profile }

const rows = 40

// Every named profile fills half of its depth.
fn each_section() -> Section {
  Section {
    outline: each(Profile.sine, :triangle, :square, :sawtooth).outline(),
    columns: each(40, 41),
    depth: each(7.2, 12.0),
    valleys: [3.5, 8.3],
  }
}

fn all_bonds(fit: Fit) -> List<Bond> {
  var bonds = fit.links()
  for row in 1..rows {
    for column in 0..fit.section.columns {
      cell = Cell { column, row }
      bonds.push(fit.edge(cell.moved(-1, 0), cell))
      bonds.push(fit.edge(cell.moved(0, -1), cell))
    }
  }

  bonds
}

// Returns the way from one end of a bond to the other.
fn span(bond: Bond, shifts: Map<Cell, Point>, columns: Size) -> Point {
  ends = [bond.pair.from, bond.pair.to].map(cell => {
    cell.center() + (shifts.get(cell.wrapped(columns)) else Point { x: 0.0, y: 0.0 })
  })

  ends[1] - ends[0]
}

test "a coating's bonds give a uniform field the energy of its true area, in any direction" {
  section = each_section()
  shifts = snapping.shifts(section)
  direction = each(Point { x: 1.0, y: 0.0 }, Point { x: 0.0, y: 1.0 }, Point { x: 0.6, y: -0.8 })
  coating = all_bonds(Fit(section)).filter(bond => bond.pair.medium == 1)
  energy = math.sum_of(
    coating,
    bond => bond.weight * span(bond, shifts, section.columns).dot(direction).powi(2),
  )

  // The corners of a crest may be cut off.
  expect energy.is_near(4.8 * F64(section.columns), 0.3)
}

test "a uniform field flows out of every center as fast as it flows in" {
  section = each_section()
  shifts = snapping.shifts(section)
  var flows = Map<Cell, Point>()
  for bond in all_bonds(Fit(section)) {
    flow = span(bond, shifts, section.columns) * bond.weight
    flows.get_or_insert(bond.pair.to, Point { x: 0.0, y: 0.0 }) += flow
    flows.get_or_insert(bond.pair.from.wrapped(section.columns), Point { x: 0.0, y: 0.0 }) -= flow
  }

  for cell, flow in flows {
    if 0 < cell.row < rows - 1 { expect flow.length() < 1e-9 }
  }
}

test "the centers' areas still add up to the grid's" {
  areas = Fit(each_section()).areas.values()
  expect math.sum(areas).is_near(F64(areas.size), 1e-9)
  expect areas.all(area => area > 0.25)
}
