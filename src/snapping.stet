// Moves the centers that are nearest to a boundary onto it. None leaves its own cell. Lengths are
// in cells.
import ./point { Point }
import ./section { Section }

// A bend of under this many radians is part of a curve, and doesn't need a center of its own.
const least_corner = 0.2

// Two centers that are closer than this would make a sliver of a triangle.
const least_gap = 0.45

// Far more than rounding, and far less than anything that matters.
const nudge = 1e-6

pub data Cell { column: Int, row: Int }

pub fn Cell.center(self) -> Point { Point { x: F64(@column), y: F64(@row) } }

pub fn Cell.moved(self, columns: Int, rows: Int) -> Cell {
  Cell { column: @column + columns, row: @row + rows }
}

// Returns the same cell in the grid's one period.
pub fn Cell.wrapped(self, columns: Size) -> Cell {
  Cell { ..self, column: @column.floor_mod(columns) }
}

// Lists the eight cells around this one, and itself.
pub fn Cell.neighborhood(self) -> List<Cell> {
  List.filled_by(9, at => @moved(at % 3 - 1, at / 3 - 1))
}

// A point on a boundary that asks for its cell's center. The lowest rank wins, which is the
// sharpest corner, or else the nearest point. `rise` says whether the boundary goes up there, or
// down.
data Spot { point: Point, rank: F64, rise: F64 }

// A spot that's between two columns goes to the downhill one, so that a mirrored groove is mirrored
// exactly. A crest that's as steep on both sides goes to neither.
fn cell_of(point: Point, rise: F64) -> Cell? {
  (left, right) = (whole((point.x - nudge).round()), whole((point.x + nudge).round()))
  if left != right and rise.abs() < nudge { return none }
  Cell { column: if rise > 0.0 { left } else { right }, row: whole((point.y + nudge).round()) }
}

fn whole(value: F64) -> Int { value.to_int() else panic("a foil is finite") }

// Lists a boundary's corners, and where it crosses each column and each row of centers.
fn spots(boundary: [Point]) -> List<Spot> {
  var spots = List<Spot>(), before = boundary[boundary.size - 1] - boundary[boundary.size - 2]
  for at in 1..boundary.size {
    (start, step) = (boundary[at - 1], boundary[at] - boundary[at - 1])
    bend = before.cross(step).atan2(before.dot(step)).abs()
    if bend > least_corner { spots.append(corner_spots(start, before, step, -bend)) }
    for along in crossings(start.x, step.x) + crossings(start.y, step.y) {
      point = start + step * along
      miss = point - Point { x: point.x.round(), y: point.y.round() }
      spots.push(Spot { point, rank: miss.length(), rise: step.y })
    }

    before = step
  }

  spots
}

// A corner that goes to neither column is cut off as short as it can be, with a center on each
// side.
fn corner_spots(point: Point, before: Point, after: Point, rank: F64) -> List<Spot> {
  rise = before.y / before.length() + after.y / after.length()
  if cell_of(point, rise) is not none { return [Spot { point, rank, rise }] }
  [-before, after].map(side => Spot {
    point: point + side * min(0.25 / side.x.abs(), 1.0),
    rank,
    rise,
  })
}

// Lists how far through a step, from 0 to 1, a coordinate is at each whole number that it meets.
fn crossings(start: F64, step: F64) -> List<F64> {
  if step == 0.0 { return [] }
  first = whole((min(start, start + step) - nudge).ceil())
  last = whole((max(start, start + step) + nudge).floor())
  List.filled_by(last + 1 - first, at => ((F64(first + at) - start) / step).clamp(0.0, 1.0))
}

data Move { shift: Point, rank: F64 }

// Takes the best of the moves that a center is asked to make. Those that tie are averaged.
fn best_move(moves: [Move]) -> Move {
  rank = moves.map(move => move.rank).min() else panic("no moves")
  best = moves.filter(move => move.rank < rank + nudge)
  var total = Point { x: 0.0, y: 0.0 }
  for move in best { total += move.shift }
  Move { shift: total / F64(best.size), rank }
}

// Returns how far each center that a boundary asks for is moved.
pub fn shifts(section: Section) -> Map<Cell, Point> {
  var asked = Map<Cell, List<Move>>()
  for spot in section.boundaries().flat_map(boundary => spots(boundary)) {
    cell = cell_of(spot.point, spot.rise) else continue
    move = Move { shift: spot.point - cell.center(), rank: spot.rank }
    asked.get_or_insert(cell.wrapped(section.columns), []).push(move)
  }

  moves = Map.of_pairs(asked.map((cell, options) => (cell, best_move(options))))
  var shifts = Map<Cell, Point>()
  for cell, move in moves {
    is_crowded = cell.neighborhood().any(other => {
      moves.get(other.wrapped(section.columns)) is some(rival)
        and rival.rank < move.rank - nudge
        and (other.center() + rival.shift - cell.center() - move.shift).length() < least_gap
    })

    if not is_crowded { shifts[cell] = move.shift }
  }

  shifts
}
