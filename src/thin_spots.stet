// Finds the places where a foil at one depth is too thin for the grid. Lengths are in nanometers.
import ./foil { Layer }
import ./point { Point }
import ./profile { Outline }
import ./units { Nanometers, nanometers }

// Added to every size that's measured, so that rounding never makes one seem under its limit.
const slack = 1e-6

// Any point is narrow at its very end, so this much of the depth is let off. If only a number of
// cells were, no grid would ever accept a sharp wedge.
const tip_share = 0.05

// It has the corners of three periods, so the middle one has both its neighbors. Anything that's
// smaller than `least` is too thin, and that's at most a period.
pub type Relief { corners: List<Point>, depth: F64, least: F64 }

pub fn Relief.new(outline: Outline, period: F64, depth: F64, least: F64) -> Relief {
  points = outline.points()
  count = points.size - 1
  corners = List.filled_by(3 * count + 1, at => {
    (x, height) = points[at % count]
    Point { x: (F64(at / count) + x) * period, y: height * depth }
  })

  Relief { corners, depth, least }
}

// Returns the width of the narrowest ridge or groove that's too thin beyond its tip, if any is.
pub fn Relief.narrow_spike(self) -> F64? {
  var widths = List<F64>()
  tip = tip_share * @depth
  for at in @corners.size / 3..@corners.size / 3 * 2 {
    for upward in [1.0, -1.0] {
      if @width(at, upward, max(tip, @least)) is none { continue }

      // A finer grid lets less off, so this is the width that it would have to resolve.
      widths.push(@width(at, upward, tip) else panic("a spike narrows toward its tip"))
    }
  }

  widths.min()
}

// Measures straight across, this far below a corner, or above it if `upward` is -1. Returns none if
// it isn't too thin there.
fn Relief.width(self, at: Size, upward: F64, drop: F64) -> F64? {
  width = (try @flank(at, 1, upward, drop)) - (try @flank(at, -1, upward, drop)) + slack
  if width < @least { width } else { none }
}

// Follows the outline one way from a corner, and returns the x where it first drops further than
// this. Returns none if that isn't nearby.
fn Relief.flank(self, start: Size, step: Int, upward: F64, drop: F64) -> F64? {
  top = @corners[start]
  var at = start
  while (@corners[at].x - top.x).abs() < @least - slack {
    (near, far) = (@corners[at], @corners[at + step])
    (near_drop, far_drop) = (upward * (top.y - near.y), upward * (top.y - far.y))
    if far_drop > drop + slack {
      return near.x + (far.x - near.x) * max(drop - near_drop, 0.0) / (far_drop - near_drop)
    }

    at += step
  }

  none
}

// A straight stretch of the outline.
data Line { from: Point, to: Point }

fn Line.lifted(self, height: F64) -> Line {
  lift = Point { x: 0.0, y: height }
  Line { from: @from + lift, to: @to + lift }
}

fn Line.distance_from(self, point: Point) -> F64 {
  (step, offset) = (@to - @from, point - @from)
  (offset - step * (offset.dot(step) / step.dot(step)).clamp(0.0, 1.0)).length()
}

// Returns how near two lines come if either one is lifted. They mustn't cross.
fn clearance(left: Line, right: Line, lift: F64) -> F64 {
  var nearest = F64.infinity()
  for moved in [right.lifted(lift), right.lifted(-lift)] {
    for end in [left.from, left.to] { nearest = min(nearest, moved.distance_from(end)) }
    for end in [moved.from, moved.to] { nearest = min(nearest, left.distance_from(end)) }
  }

  nearest + slack
}

// The outline as walls, and the faces between them, each from left to right.
data Sides { walls: List<Line>, faces: List<Line> }

fn Relief.sides(self) -> Sides {
  var sides = Sides { walls: [], faces: [] }, arrival = @corners[0]
  for at in 1..@corners.size {
    face = Line { from: @corners[at - 1], to: @corners[at] }
    if face.from.x == face.to.x { continue }
    if face.from.y != arrival.y { sides.walls.push(Line { from: arrival, to: face.from }) }
    sides.faces.push(face)
    arrival = face.to
  }

  sides
}

// Returns those of the lines that reach between these two values of x.
fn between(lines: [Line], left: F64, right: F64) -> [Line] {
  first = lines.partition_point(line => line.to.x <= left)
  lines[first..lines.partition_point(line => line.from.x < right)]
}

// Returns the size of the thinnest pinch that the walls make in the layers. Only what's within
// `least` to either side is measured, so it's infinite if there's no wall.
//
// A wall breaks each layer, and lifts one side past the other. That can leave a neck or a gap in
// a metal, which the light crowds into. Between two walls, any layer can be left as a sliver.
pub fn Relief.thinnest_pinch(self, layers: [Layer]) -> F64 {
  Sides { walls, faces } = @sides()
  spans = metal_spans(layers)
  var thinnest = F64.infinity()
  for at, wall in walls {
    x = wall.from.x
    for other in between(walls, x, x + @least) {
      for layer in layers {
        thinnest = min(thinnest, clearance(wall, other, nanometers(layer.thickness)))
      }
    }

    // The faces before an earlier wall have been measured already.
    start = if at > 0 { max(walls[at - 1].from.x, x - @least) } else { x - @least }
    for left in between(faces, start, x) {
      for right in between(faces, x, x + @least) {
        for span in spans {
          thinnest = min(thinnest, clearance(left, right, nanometers(span)))
        }
      }
    }
  }

  thinnest
}

// Lists how far each metal's underside is from each metal's top, unless they're the same boundary.
fn metal_spans(layers: [Layer]) -> List<Nanometers> {
  var bottoms = List<Nanometers>(), tops = List<Nanometers>(), level: Nanometers = 0
  for layer in layers {
    if layer.material.drude().is_metal() {
      bottoms.push(level)
      tops.push(level + layer.thickness)
    }

    level += layer.thickness
  }

  spans = bottoms.flat_map(bottom => tops.map(top => (top - bottom).abs()))
  Set.of(spans).keys().filter(span => span > 0)
}
