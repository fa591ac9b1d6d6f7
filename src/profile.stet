// The outline of one groove, apart from its size. Both x and height run from 0 to 1, as fractions
// of the period and of the embossing depth.
import json { Json }
import math { tau }

pub type Millionths = Decimal(6)
pub type Fraction = Millionths where 0 <= it <= 1

// Each point is (x, height). Two points with the same x make a vertical wall.
pub type Points = List<(Fraction, Fraction)>
  where every at in 1..it.size { it[at - 1].0 <= it[at].0 }, "x can't go backward",
    it.any(point => point.1 == 0), "the lowest point must have height 0",
    it.any(point => point.1 == 1), "the highest point must have height 1"

pub type Profile = sine | triangle | square | sawtooth | points(Points)

pub Profile is Json

// With this many, the straight segments stay within 0.007% of the depth from a true sine.
const sine_segments = 200

// These are in millionths.
data Corner { x: Int, height: Int }
const whole = 1_000_000

// A profile as straight segments. The last corner is the first one again, a period later.
pub type Outline { corners: List<Corner> }

pub fn Profile.outline(self) -> Outline {
  points: List<(Fraction, Fraction)> = match self {
    :sine => List.filled_by(sine_segments, at => sine_point(at))
    :triangle => [(0, 0), (0.5, 1)]
    :square => [(0.25, 0), (0.25, 1), (0.75, 1), (0.75, 0)]
    :sawtooth => [(0, 0), (1, 1)]
    :points(given) => given
  }

  var corners = points.map(((x, height)) => Corner { x: x.units, height: height.units })
  corners.push(Corner { ..corners[0], x: corners[0].x + whole })
  Outline { corners }
}

fn sine_point(at: Int) -> (Fraction, Fraction) {
  height = 0.5 - 0.5 * (tau * F64(at) / F64(sine_segments)).cos()
  (
    Millionths.units(at * whole / sine_segments),
    Millionths.from_float(height, :half_even) else panic("a sine is finite"),
  )
}

// Lists each corner's x and height.
pub fn Outline.points(self) -> List<(F64, F64)> {
  @corners.map(corner => (F64(corner.x) / F64(whole), F64(corner.height) / F64(whole)))
}

pub fn Outline.height_at(self, x: F64) -> F64 {
  require 0.0 <= x < 1.0

  scaled = x * F64(whole)
  position = if scaled < F64(@corners[0].x) { scaled + F64(whole) } else { scaled }
  next = @corners[..@corners.size - 1].partition_point(corner => F64(corner.x) <= position)
  (left, right) = (@corners[next - 1], @corners[next])
  along = (position - F64(left.x)) / F64(right.x - left.x)
  (F64(left.height) + along * F64(right.height - left.height)) / F64(whole)
}

// A straight stretch of an outline, in millionths. It's a wall if it starts where it ends.
pub data Segment { start: Int, end: Int, rise: Int } where start <= end

// Lists the segments of this many periods, from left to right.
pub fn Outline.segments(self, periods: Size) -> List<Segment> {
  count = @corners.size - 1
  List.filled_by(periods * count, at => {
    (left, right, offset) = (@corners[at % count], @corners[at % count + 1], at / count * whole)
    Segment { start: left.x + offset, end: right.x + offset, rise: right.height - left.height }
  })
}

// A wall may be where two periods join. A point that's only repeated doesn't make one.
pub fn Outline.has_wall(self) -> Bool {
  @segments(1).any(segment => segment.start == segment.end and segment.rise != 0)
}

// Returns the steepest rise or fall, in depths per period. Vertical walls don't count.
pub fn Outline.steepest_slope(self) -> F64 {
  var steepest = 0.0
  for segment in @segments(1) {
    if segment.start == segment.end { continue }
    steepest = max(steepest, F64(segment.rise.abs()) / F64(segment.end - segment.start))
  }

  steepest
}

// Lists the segments that rise or fall. The first and last ridges may be cut short, and three
// periods leave a whole one between them.
pub fn Outline.slopes(self) -> List<Segment> { @segments(3).filter(segment => segment.rise != 0) }

// Whether the outline turns from up to down, or from down to up, just before this slope.
spec fn turns_before(slopes: [Segment], at: Int) -> Bool {
  0 < at < slopes.size and (slopes[at - 1].rise > 0) != (slopes[at].rise > 0)
}

// Whether the slopes from `first` to `last` run from one valley to a later one, or from one crest
// to a later one. Any level ground at either end is left out.
pub spec fn is_feature(slopes: [Segment], first: Int, last: Int) -> Bool {
  first < last
    and turns_before(slopes, first)
    and turns_before(slopes, last + 1)
    and (slopes[first].rise > 0) != (slopes[last].rise > 0)
}

spec fn has_feature(slopes: [Segment], width: Int) -> Bool {
  any first in 0..slopes.size {
    any last in 0..slopes.size {
      is_feature(slopes, first, last) and slopes[last].end - slopes[first].start == width
    }
  }
}

// Whether the outline turns upward, or else downward, at this x.
spec fn turns_at(slopes: [Segment], before: Int, x: Int, is_rising: Bool) -> Bool {
  any at in 0..min(before, slopes.size) {
    turns_before(slopes, at) and slopes[at].start == x and (slopes[at].rise > 0) == is_rising
  }
}

// Returns the width of the narrowest ridge at its foot, or of the narrowest groove at its mouth.
pub fn Outline.narrowest_feature(self) -> Fraction {
  claim every first in 0..@slopes().size {
    every last in 0..@slopes().size {
      if is_feature(@slopes(), first, last) {
        result.units <= @slopes()[last].end - @slopes()[first].start
      }
    }
  }

  // Unless it's a whole period, some ridge or groove really is that narrow.
  claim result == 1 or has_feature(@slopes(), result.units)

  slopes = @slopes()

  // Where the latest rise and the latest fall began.
  var rise_start: Int? = none, fall_start: Int? = none, narrowest = whole
  for at in 1..slopes.size - 1 {
    invariant every first in 0..at {
      if turns_before(slopes, first) {
        (if slopes[first].rise > 0 { rise_start } else { fall_start }) is some(latest)
          and slopes[first].start <= latest
      }
    }

    invariant every first in 0..at {
      every last in 0..at {
        if is_feature(slopes, first, last) { narrowest <= slopes[last].end - slopes[first].start }
      }
    }

    invariant if rise_start is some(x) { turns_at(slopes, at, x, true) }
    invariant if fall_start is some(x) { turns_at(slopes, at, x, false) }

    slope = slopes[at]
    is_rising = slope.rise > 0
    if is_rising != (slopes[at - 1].rise > 0) {
      edit start = if is_rising { rise_start } else { fall_start }
      start = max(start else slope.start, slope.start)
    }

    if is_rising != (slopes[at + 1].rise > 0)
        and (if is_rising { fall_start } else { rise_start }) is some(start) {
      narrowest = min(narrowest, slope.end - start)
    }
  }

  Millionths.units(narrowest)
}
