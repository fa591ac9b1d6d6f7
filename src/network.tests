import ./absorber { Absorber }
import ./profile { Fraction, Profile }
import ./section { Section }
import ./stability { Conditions }

// Strikes a closed box at the longest step, and returns how large the field has become much later.
// A metal with no damping in a vacuum leaves the least room for error.
fn ring(profile: Profile, depth: F64) -> F64 {
  travel = stability.light_travel(stability.longest_step(Conditions {
    period: 96,
    columns: 12,
    highest_plasma: 15.6,
  }))

  grid = Grid {
    columns: 12,
    rows: 24,
    courant: travel / 8.0,
    absorber: Absorber { rows: 0, frequency: 0.0 },
  }

  section = Section { outline: profile.outline(), columns: 12, depth, valleys: [3.5, 5.9] }
  media = [material.clear(1), Drude { plasma_ev: 15.6, damping_ev: 0 }, material.clear(1)]
  var box = Network(grid, Fit(section), media, travel).fields()
  box.drive_row(6, column => if column == 0 { 1.0 } else { 0.0 })
  for _ in 0..1000 { box.step() }
  math
    .sum_of(
      List.filled_by(grid.rows, row => math.sum_of(box.row(row), value => value * value)),
      total => total,
    )
    .sqrt()
}

test "triangles don't blow up at the longest accepted step" {
  expect ring(each(Profile.sine, :triangle, :square, :sawtooth), each(2.0, 2.4, 7.3, 12.0)) < 100.0
}

type Thousandths = Int where 0 <= it <= 1000
type Tenths = Int where 20 <= it <= 120

fn fraction(thousandths: Int) -> Fraction { profile.Millionths.units(thousandths * 1000) }

test "nor do those of any outline, even one too fine for the grid" (
  others: List<(Thousandths, Thousandths)>,
  valley: Thousandths,
  crest: Thousandths,
  depth: Tenths,
) {
  points = (others + [(valley, 0), (crest, 1000)])
    .sorted_by(point => point.0)
    .map(((x, height)) => (fraction(x), fraction(height)))
  expect ring(:points(points), F64(depth) / 10.0) < 100.0
}

test "a center's neighbors make up for the area that it needs, as far as they can" {
  grid = Grid { columns: 9, rows: 1, courant: 0.5, absorber: Absorber { rows: 0, frequency: 0.0 } }
  cells = List.filled_by(3, column => Cell { column, row: 0 })
  areas = Map.of(cells, cell => (cell, 1.0))
  (needs, expected) =
    each(([0.25, 1.5, 0.75], [0.625, 1.5, 0.875]), ([1.0, 1.5, 0.75], [1.0, 1.5, 0.75]))
  expect stable_areas(areas, Map.of(cells, cell => (cell, needs[cell.column])), grid).values()
    == expected
}
