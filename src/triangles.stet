// Fits the grid to the foil, for light whose electric field runs across the grooves. Lengths are
// in cells.
//
// That field clings to a metal's face, and is slowed by the stairs that square cells make of a
// slope. So where a center has been moved onto a boundary, the squares between it and its neighbors
// are cut into triangles, with one medium in each. The field at the centers is taken to be linear
// over a triangle, as in the finite-element method. On a plain square that gives just Yee's grid.
import math
import ./point { Point }
import ./section { Section }
import ./snapping { Cell }

// A thinner triangle is weighed as if it had this area, in cells.
const least_area = 0.05

// Two neighboring centers, and a medium that joins them. `from` is below `to`, or else to its left,
// and may be just outside the period.
pub data Pair { from: Cell, to: Cell, medium: Size }

// `weight` is the width of the medium that joins a pair, over their distance. It's 1 in a plain
// grid, and may be negative opposite an obtuse angle.
pub data Bond { pair: Pair, weight: F64 }

pub type Fit {
  section: read Section,
  // How much weight each pair has gained, compared with a plain grid.
  gains: Map<Pair, F64>,
  // The area that belongs to each corner of a triangle. Any other center has 1.
  pub readonly areas: Map<Cell, F64>,
}

data Corner { cell: Cell, point: Point }

// The corners run counterclockwise.
data Triangle { corners: [Corner; 3] }

fn Triangle.side(self, from: Size, steps: Size) -> Point {
  @corners[(from + steps) % 3].point - @corners[from].point
}

fn Triangle.area(self) -> F64 { @side(0, 1).cross(@side(0, 2)) / 2.0 }

fn Triangle.middle(self) -> Point { @corners[0].point + (@side(0, 1) + @side(0, 2)) / 3.0 }

// Returns the weight of the side opposite a corner, which is half the cotangent of its angle.
fn Triangle.weight(self, corner: Size) -> F64 {
  @side(corner, 1).dot(@side(corner, 2)) / (4.0 * max(@area().abs(), least_area))
}

// A sliver is the worst flaw, then lying across a boundary, and then being far from a right
// triangle.
fn Triangle.flaws(self, section: Section) -> F64 {
  medium = section.medium_at(@middle())
  var flaws = if @area() < least_area { 10_000.0 } else { 0.0 }
  for at, corner in @corners {
    if section.medium_at((@middle() + corner.point) / 2.0) != medium { flaws += 100.0 }
    flaws += @weight(at).abs()
  }

  flaws
}

// Cuts a square along its better diagonal. If they tie, it's cut both ways, so as not to lean.
fn triangles_of(section: Section, corners: [Corner]) -> List<Triangle> {
  [a, b, c, d] = corners else panic("a square has four corners")
  rising: List<Triangle> = [Triangle { corners: [a, b, c] }, Triangle { corners: [a, c, d] }]
  falling: List<Triangle> = [Triangle { corners: [a, b, d] }, Triangle { corners: [b, c, d] }]
  excess = math.sum_of(rising, half => half.flaws(section))
    - math.sum_of(falling, half => half.flaws(section))
  if excess.abs() < 1e-6 { rising + falling } else if excess < 0.0 { rising } else { falling }
}

// Lists the four centers around a square, counterclockwise from this one at its lower left.
fn square(cell: Cell) -> [Cell; 4] { [cell, cell.moved(1, 0), cell.moved(1, 1), cell.moved(0, 1)] }

pub fn Fit.new(section: Section) -> Fit {
  shifts = snapping.shifts(section)
  var lower_lefts = Set<Cell>()
  for cell, _ in shifts {
    for corner in square(cell.moved(-1, -1)) { lower_lefts.add(corner.wrapped(section.columns)) }
  }

  var fit = Fit { section, gains: Map(), areas: Map() }
  for lower_left in lower_lefts {
    fit.cut(square(lower_left).map(cell => Corner {
      cell,
      point: cell.center()
        + (shifts.get(cell.wrapped(section.columns)) else Point { x: 0.0, y: 0.0 }),
    }))
  }

  fit
}

// Replaces a plain square, which gave half a weight to each side and a quarter to each area.
fn Fit.cut(edit self, corners: [Corner]) {
  triangles = triangles_of(@section, corners)
  share = 2.0 / F64(triangles.size)
  area = triangles[0].area() + triangles[1].area()
  for at, corner in corners {
    @areas.get_or_insert(corner.cell.wrapped(@section.columns), 1.0) += (area - 1.0) / 4.0
    @gain(@plain_pair(corner.cell, corners[(at + 1) % 4].cell), -0.5)
  }

  for triangle in triangles {
    medium = @section.medium_at(triangle.middle())
    for at in 0..3 {
      (from, to) = (triangle.corners[(at + 1) % 3].cell, triangle.corners[(at + 2) % 3].cell)
      @gain(@pair(from, to, medium), share * triangle.weight(at))
    }
  }
}

fn Fit.gain(edit self, pair: Pair, weight: F64) { @gains.get_or_insert(pair, 0.0) += weight }

fn Fit.pair(self, one: Cell, other: Cell, medium: Size) -> Pair {
  (from, to) = if (one.row, one.column) < (other.row, other.column) {
    (one, other)
  } else {
    (other, one)
  }

  inside = to.wrapped(@section.columns)
  Pair { from: from.moved(inside.column - to.column, 0), to: inside, medium }
}

// In a plain grid, two centers are joined by the medium that's midway between them.
fn Fit.plain_pair(self, one: Cell, other: Cell) -> Pair {
  Pair { from, to, .. } = @pair(one, other, 0)
  Pair { from, to, medium: @section.medium_at((from.center() + to.center()) / 2.0) }
}

// Returns the bond that the edge between two cells carries.
pub fn Fit.edge(self, one: Cell, other: Cell) -> Bond {
  pair = @plain_pair(one, other)
  Bond { pair, weight: 1.0 + (@gains.get(pair) else 0.0) }
}

// Lists the other bonds, which are diagonals or an edge's second medium.
pub fn Fit.links(self) -> List<Bond> {
  @gains.map((pair, weight) => Bond { pair, weight }).filter(bond => {
    Pair { from, to, .. } = bond.pair
    (from.row != to.row and from.column != to.column) or bond.pair != @plain_pair(from, to)
  })
}
