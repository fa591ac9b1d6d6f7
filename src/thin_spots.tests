// Tries the refusals on drawn profiles, and checks them by sampling the foil's height. Lengths are
// in nanometers, and two cells are 8 of them.
import ./foil { Coating, DepthRange, Foil }
import ./material { Material }
import ./pinch { pinch_in_either_stamp }
import ./plan { Plan }
import ./profile { Fraction, Millionths, Points }
import ./samples { hologram }

const period = 100
const two_cells = 8.0
const spacing = 0.125

// Points are often close together, so that many profiles have something thin in them.
table Advance | width: Int {
  wall        | 0
  hair        | 1
  short       | 5
  medium      | 9
  long        | 25
}

type Tenths = Int where 0 <= it <= 10
type Stride = (Advance, Tenths)

// The profile has its valley and its crest after the given points.
fn points_of(strides: [Stride], valley: Advance, crest: Advance) -> Points {
  var x = 0
  (copy strides.first_items(6) + [(valley, 0), (crest, 10)]).map(((advance, tenths)) => {
    x = min(x + advance.width, period)
    (Millionths.units(x * 10_000), Millionths.units(tenths * 100_000))
  })
}

fn foil_of(points: Points, from: Int, to: Int) -> Foil {
  Foil {
    ..hologram(),
    period_nm: Nanometers.units(period * 1000),
    profile: :points(points),
    depths_nm: :range(DepthRange {
      from: Nanometers.units(from * 1000),
      to: Nanometers.units(to * 1000),
      step: 10,
    }),
    coatings: [],
    grid_nm: 4,
  }
}

data Sample { x: F64, y: F64 }

// Samples two periods, from left to right. No sample is on a wall.
fn samples_of(foil: Foil, depth: F64) -> List<Sample> {
  outline = foil.profile.outline()
  List.filled_by(2 * 8 * period, at => {
    x = (F64(at) + 0.5) * spacing
    Sample { x, y: depth * outline.height_at((x / F64(period)).floor_mod(1.0)) }
  })
}

fn corners_of(points: Points, depth: F64) -> List<Sample> {
  [0, period].flat_map(start => points.map(((x, height)) => Sample {
    x: F64(start) + F64(x.units) / 10_000.0,
    y: depth * F64(height.units) / 1e6,
  }))
}

// Whether something that's under this wide stands over this tall, up or down, from both its sides.
fn has_spike(ground: [Sample], width: F64, tall: F64) -> Bool {
  for at, tip in ground {
    (left, right) = (ground[..at].last_items(80), ground[at..].first_items(80))
    for sign in [1.0, -1.0] {
      before = left.last_where(side => sign * (tip.y - side.y) > tall) else continue
      after = right.first_where(side => sign * (tip.y - side.y) > tall) else continue
      if after.x - before.x < width { return true }
    }
  }

  false
}

test "a ridge or a groove is refused just when more than its tip is under two cells wide" (
  strides: List<Stride>,
  valley: Advance,
  crest: Advance,
) {
  // A tip is two cells tall, or a twentieth of the depth if that's more.
  (depth, tip) = each((30, 8.0), (110, 8.0), (450, 22.5))
  points = points_of(strides, valley, crest)
  foil = foil_of(points, 10, depth)
  ground =
    (samples_of(foil, F64(depth)) + corners_of(points, F64(depth))).sorted_by(sample => sample.x)
  _ = Plan(foil) catch refusal {
    expect refusal is :narrow_feature(_)
    expect foil.profile.outline().narrowest_feature() < 0.08
      or has_spike(ground, two_cells + 3.0 * spacing, tip - 1e-6)
    return
  }

  expect not has_spike(ground, two_cells, tip + 1e-6)
}

type Tilt = Int where -1 <= it <= 1
type Thickness = Int where 8 <= it <= 48
type Depth = Int where 20 <= it <= 70

// With two metals, one can lie on another and still be a layer of its own.
table Paint    | material: Material {
  aluminum     | :aluminum
  silver       | :silver
  zinc_sulfide | :zinc_sulfide
}

// Each stride is a tread, which may tilt a little, and then a wall.
fn stairs_of(strides: [Stride], valley: Advance, crest: Advance, tilt: Tilt) -> Points {
  var points = List<(Fraction, Fraction)>(), x = 0, before = 10
  for (advance, tenths) in copy strides.first_items(3) + [(valley, 0), (crest, 10)] {
    x += advance.width.clamp(1, 20)
    for thousandths in [(before * 100 + tilt * 30).clamp(0, 1000), tenths * 100] {
      points.push((Millionths.units(x * 10_000), Millionths.units(thousandths * 1000)))
    }

    before = tenths
  }

  points
}

// Whether a point of the ground is this near to one of the same ground when it's lifted.
fn are_faces_near(ground: [Sample], lift: F64, distance: F64) -> Bool {
  for at in 0..ground.size / 2 by 2 {
    for other in at..at + 80 by 2 {
      (run, rise) = (ground[other].x - ground[at].x, (ground[other].y - ground[at].y).abs())
      if run * run + (rise - lift) * (rise - lift) < distance * distance { return true }
    }
  }

  false
}

// Whether a wall is this near to another wall when that's lifted.
fn are_walls_near(corners: [Sample], lift: F64, distance: F64) -> Bool {
  walls = corners.chunks(2).filter(ends => ends[0].y != ends[1].y)
  walls.any(one => walls.any(other => {
    above = lift + min(other[0].y, other[1].y) - max(one[0].y, one[1].y)
    below = min(one[0].y, one[1].y) - max(other[0].y, other[1].y) - lift
    one[0].x != other[0].x and (one[0].x - other[0].x).hypot(max(max(above, below), 0.0)) < distance
  }))
}

// Whether the two sides of any coating are this near, or a metal's underside and any metal's top.
// Touching coats of one material have no sides between them.
fn has_pinch(foil: Foil, points: Points, depth: F64, distance: F64) -> Bool {
  var bottoms = List<F64>(), tops = List<F64>(), level = 0.0, thickness = 0.0
  for at, coating in foil.coatings {
    thickness += nanometers(coating.thickness_nm)
    if foil.coatings.get(at + 1)?.material == coating.material { continue }
    if are_walls_near(corners_of(points, depth), thickness, distance) { return true }
    if coating.material != :zinc_sulfide {
      bottoms.push(level)
      tops.push(level + thickness)
    }

    (level, thickness) = (level + thickness, 0.0)
  }

  ground = samples_of(foil, depth)
  bottoms.any(bottom => tops.any(top => {
    top != bottom and are_faces_near(ground, (top - bottom).abs(), distance)
  }))
}

// Whether the new stamp or the worn one has such a pinch.
fn either_has_pinch(foil: Foil, points: Points, depth: Nanometers, distance: F64) -> Bool {
  [1.0, 0.9].any(share => has_pinch(foil, points, share * nanometers(depth), distance))
}

test "a depth is skipped just when a coating is pinched under two cells, new or worn" (
  strides: List<Stride>,
  valley: Advance,
  crest: Advance,
  tilt: Tilt,
  layers: List<(Paint, Thickness)>,
  shallower: Depth,
) {
  coatings = layers.first_items(3).map(((paint, thickness)) => Coating {
    material: paint.material,
    thickness_nm: Nanometers.units(thickness * 1000),
  })

  // Most drawn stairs are refused for something else, so a plain ridge is tried too.
  points = each(stairs_of(strides, valley, crest, tilt), stairs_of([], :long, :long, tilt))
  foil = Foil { ..foil_of(points, shallower, shallower + 20), coatings }
  depths = foil.depths_nm.list()

  // Samples can miss the nearest points by a little.
  loosely = two_cells + 0.5
  plan = Plan(foil) catch refusal {
    expect refusal is :narrow_feature(_) | :thin_on_slope(_, _)
      or depths.all(depth => either_has_pinch(foil, points, depth, loosely))
    return
  }

  expect depths.any(depth => pinch_in_either_stamp(plan.layout, depth) is none)
  for depth in depths {
    if pinch_in_either_stamp(plan.layout, depth) is some(pinch) {
      expect either_has_pinch(foil, points, depth, loosely)
      expect not either_has_pinch(foil, points, depth, max(nanometers(pinch.size) - 1e-5, 0.0))
    } else {
      expect not either_has_pinch(foil, points, depth, two_cells - 1e-5)
    }
  }
}
