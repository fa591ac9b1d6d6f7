// Finds the places where a foil at one depth is too thin for the grid. Lengths are in nanometers.
import ./profile { Outline }
import ./section { Point }

// Added to every size that's measured, so that rounding never makes one seem under its limit.
const slack = 1e-6

// Any point is narrow at its very end, so this much of the depth is let off. If only a number of
// cells were, no grid would ever accept a sharp wedge.
const tip_share = 0.05

// It has the corners of three periods, so the middle one has both its neighbors. Anything that's
// smaller than `least` is too thin, and that's at most a period.
pub type Relief { corners: List<Point>, depth: F64, least: F64 }

pub fn Relief.new(outline: Outline, period: F64, depth: F64, least: F64) -> Relief {
  points = outline.points()
  count = points.size - 1
  corners = List.filled_by(3 * count + 1, at => {
    (x, height) = points[at % count]
    Point { x: (F64(at / count) + x) * period, y: height * depth }
  })

  Relief { corners, depth, least }
}

// Returns the width of the narrowest ridge or groove that's too thin beyond its tip, if any is.
pub fn Relief.narrow_spike(self) -> F64? {
  var widths = List<F64>()
  tip = tip_share * @depth
  for at in @corners.size / 3..@corners.size / 3 * 2 {
    for upward in [1.0, -1.0] {
      if @width(at, upward, max(tip, @least)) is none { continue }

      // A finer grid lets less off, so this is the width that it would have to resolve.
      widths.push(@width(at, upward, tip) else panic("a spike narrows toward its tip"))
    }
  }

  widths.min()
}

// Measures straight across, this far below a corner, or above it if `upward` is -1. Returns none if
// it isn't too thin there.
fn Relief.width(self, at: Size, upward: F64, drop: F64) -> F64? {
  width = (try @flank(at, 1, upward, drop)) - (try @flank(at, -1, upward, drop)) + slack
  if width < @least { width } else { none }
}

// Follows the outline one way from a corner, and returns the x where it first drops further than
// this. Returns none if that isn't nearby.
fn Relief.flank(self, start: Size, step: Int, upward: F64, drop: F64) -> F64? {
  top = @corners[start]
  var at = start
  while (@corners[at].x - top.x).abs() < @least - slack {
    (near, far) = (@corners[at], @corners[at + step])
    (near_drop, far_drop) = (upward * (top.y - near.y), upward * (top.y - far.y))
    if far_drop > drop + slack {
      return near.x + (far.x - near.x) * max(drop - near_drop, 0.0) / (far_drop - near_drop)
    }

    at += step
  }

  none
}
