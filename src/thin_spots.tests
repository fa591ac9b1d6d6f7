// Tries the refusals on drawn profiles, and checks them by sampling the foil's height. Lengths are
// in nanometers, and two cells are 8 of them.
import ./foil { Depths, Foil }
import ./plan { Plan }
import ./profile { Millionths, Points }
import ./samples { hologram }
import ./units { Nanometers }

const period = 100
const two_cells = 8.0
const spacing = 0.125

// Points are often close together, so that many profiles have something thin in them.
table Advance | width: Int {
  wall        | 0
  hair        | 1
  short       | 5
  medium      | 9
  long        | 25
}

type Tenths = Int where 0 <= it <= 10
type Stride = (Advance, Tenths)

// The profile has its valley and its crest after the given points.
fn points_of(strides: [Stride], valley: Advance, crest: Advance) -> Points {
  var x = 0
  (copy strides.first_items(6) + [(valley, 0), (crest, 10)]).map(((advance, tenths)) => {
    x = min(x + advance.width, period)
    (Millionths.units(x * 10_000), Millionths.units(tenths * 100_000))
  })
}

fn foil_of(points: Points, from: Int, to: Int) -> Foil {
  Foil {
    ..hologram(),
    period_nm: Nanometers.units(period * 1000),
    profile: :points(points),
    depths_nm: Depths {
      from: Nanometers.units(from * 1000),
      to: Nanometers.units(to * 1000),
      step: 10,
    },
    coatings: [],
    grid_nm: 4,
  }
}

data Sample { x: F64, y: F64 }

// Samples two periods, from left to right. No sample is on a wall.
fn samples_of(foil: Foil, depth: F64) -> List<Sample> {
  outline = foil.profile.outline()
  List.filled_by(2 * 8 * period, at => {
    x = (F64(at) + 0.5) * spacing
    Sample { x, y: depth * outline.height_at((x / F64(period)).floor_mod(1.0)) }
  })
}

fn corners_of(points: Points, depth: F64) -> List<Sample> {
  [0, period].flat_map(start => points.map(((x, height)) => Sample {
    x: F64(start) + F64(x.units) / 10_000.0,
    y: depth * F64(height.units) / 1e6,
  }))
}

// Whether something that's under this wide stands over this tall, up or down, from both its sides.
fn has_spike(ground: [Sample], width: F64, tall: F64) -> Bool {
  for at, tip in ground {
    (left, right) = (ground[..at].last_items(80), ground[at..].first_items(80))
    for sign in [1.0, -1.0] {
      before = left.last_where(side => sign * (tip.y - side.y) > tall) else continue
      after = right.first_where(side => sign * (tip.y - side.y) > tall) else continue
      if after.x - before.x < width { return true }
    }
  }

  false
}

test "a ridge or a groove is refused just when more than its tip is under two cells wide" (
  strides: List<Stride>,
  valley: Advance,
  crest: Advance,
) {
  // A tip is two cells tall, or a twentieth of the depth if that's more.
  (depth, tip) = each((30, 8.0), (110, 8.0), (450, 22.5))
  points = points_of(strides, valley, crest)
  foil = foil_of(points, 10, depth)
  ground =
    (samples_of(foil, F64(depth)) + corners_of(points, F64(depth))).sorted_by(sample => sample.x)
  _ = Plan(foil) catch refusal {
    expect refusal is :narrow_feature(_)
    expect foil.profile.outline().narrowest_feature() < 0.08
      or has_spike(ground, two_cells + 3.0 * spacing, tip - 1e-6)
    return
  }

  expect not has_spike(ground, two_cells, tip + 1e-6)
}
