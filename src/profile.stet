// The outline of one groove, apart from its size. Both x and height run from 0 to 1, as fractions
// of the period and of the embossing depth.
import json { Json }
import math { tau }

pub type Millionths = Decimal(6)
pub type Fraction = Millionths where 0 <= it <= 1

// Each point is (x, height). Two points with the same x make a vertical wall.
pub type Points = List<(Fraction, Fraction)>
  where every at in 1..it.size { it[at - 1].0 <= it[at].0 }, "x can't go backward",
    it.any(point => point.1 == 0), "the lowest point must have height 0",
    it.any(point => point.1 == 1), "the highest point must have height 1"

pub type Profile = sine | triangle | square | sawtooth | points(Points)

pub Profile is Json

// With this many, the straight segments stay within 0.007% of the depth from a true sine.
const sine_segments = 200

// These are in millionths.
data Corner { x: Int, height: Int }
const whole = 1_000_000

// A profile as straight segments. The last corner is the first one again, a period later.
pub type Outline { corners: List<Corner> }

pub fn Profile.outline(self) -> Outline {
  points: List<(Fraction, Fraction)> = match self {
    :sine => List.filled_by(sine_segments, at => sine_point(at))
    :triangle => [(0, 0), (0.5, 1)]
    :square => [(0.25, 0), (0.25, 1), (0.75, 1), (0.75, 0)]
    :sawtooth => [(0, 0), (1, 1)]
    :points(given) => given
  }

  var corners = points.map(((x, height)) => Corner { x: x.units, height: height.units })
  corners.push(Corner { ..corners[0], x: corners[0].x + whole })
  Outline { corners }
}

fn sine_point(at: Int) -> (Fraction, Fraction) {
  height = 0.5 - 0.5 * (tau * F64(at) / F64(sine_segments)).cos()
  (
    Millionths.units(at * whole / sine_segments),
    Millionths.from_float(height, :half_even) else panic("a sine is finite"),
  )
}

// Lists each corner's x and height.
pub fn Outline.points(self) -> List<(F64, F64)> {
  @corners.map(corner => (F64(corner.x) / F64(whole), F64(corner.height) / F64(whole)))
}

pub fn Outline.height_at(self, x: F64) -> F64 {
  require 0.0 <= x < 1.0

  scaled = x * F64(whole)
  position = if scaled < F64(@corners[0].x) { scaled + F64(whole) } else { scaled }
  next = @corners[..@corners.size - 1].partition_point(corner => F64(corner.x) <= position)
  (left, right) = (@corners[next - 1], @corners[next])
  along = (position - F64(left.x)) / F64(right.x - left.x)
  (F64(left.height) + along * F64(right.height - left.height)) / F64(whole)
}

// Returns the steepest rise or fall, in depths per period. Vertical walls don't count.
pub fn Outline.steepest_slope(self) -> F64 {
  var steepest = 0.0
  for at in 1..@corners.size {
    (left, right) = (@corners[at - 1], @corners[at])
    if left.x == right.x { continue }
    steepest = max(steepest, F64((right.height - left.height).abs()) / F64(right.x - left.x))
  }

  steepest
}

// One side of a ridge: a stretch that only rises or only falls, apart from any flat steps in it.
data Flank { start: Int, end: Int, is_rising: Bool }

fn Outline.flanks(self, periods: Int) -> List<Flank> {
  var flanks = List<Flank>()
  for period in 0..periods {
    for at in 1..@corners.size {
      (left, right) = (@corners[at - 1], @corners[at])
      if left.height == right.height { continue }
      is_rising = right.height > left.height
      end = right.x + period * whole
      if flanks.last() is some(last) and last.is_rising == is_rising {
        flanks[flanks.size - 1].end = end
      } else {
        flanks.push(Flank { start: left.x + period * whole, end, is_rising })
      }
    }
  }

  flanks
}

// Returns the width of the narrowest ridge at its foot, or of the narrowest groove at its mouth.
pub fn Outline.narrowest_feature(self) -> Fraction {
  // The first and last flanks may be cut short, and three periods leave a whole one between them.
  flanks = @flanks(3)
  var narrowest = whole
  for at in 2..flanks.size - 1 {
    narrowest = min(narrowest, flanks[at].end - flanks[at - 1].start)
  }

  Millionths.units(narrowest)
}
