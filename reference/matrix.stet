// The dense linear algebra that the references need.
import ./number { Number, real }

// A list of rows.
pub type Matrix = List<List<Number>>

pub fn filled(rows: Size, columns: Size, entry: fn(Int, Int) -> Number) -> Matrix {
  List.filled_by(rows, row => List.filled_by(columns, column => entry(row, column)))
}

pub fn identity(size: Size) -> Matrix {
  filled(size, size, (row, column) => real(F64(Int(row == column))))
}

pub fn transposed(matrix: Matrix) -> Matrix {
  filled(matrix[0].size, matrix.size, (row, column) => matrix[column][row])
}

pub fn product(left: Matrix, right: Matrix) -> Matrix {
  left.map(row => {
    var total = List.filled(right[0].size, real(0.0))
    for at, factor in row { add_multiple(edit total, right[at], factor) }
    total
  })
}

fn add_multiple(edit total: [Number], row: [Number], factor: Number) {
  require row.size == total.size

  for at, value in row { total[at] += factor * value }
}

// Solves equations by Gauss-Jordan elimination. Any columns beyond the square are right sides, and
// the result has a column for each.
pub fn solve(take rows: Matrix) -> Matrix {
  for at in 0..rows.size {
    rows.swap(at, at + (rows[at..].find_max_by(row => row[at].size()) else panic("no rows")))
    scale = real(1.0) / rows[at][at]
    pivot = rows[at].map(value => value * scale)
    for edit row in rows {
      factor = -row[at]
      add_multiple(edit row[at..], pivot[at..], factor)
    }

    rows[at] = pivot
  }

  rows.map(row => copy row[rows.size..])
}

// Mixes two neighboring rows or columns, of which `at` is the first, and keeps their lengths.
data Rotation { at: Size, first: Number, second: Number }

// Returns the rotation that moves all of `lower` into `upper`.
fn Rotation.new(at: Size, upper: Number, lower: Number) -> Rotation {
  length = upper.size().hypot(lower.size())
  if length == 0.0 { return Rotation { at, first: real(1.0), second: real(0.0) } }
  Rotation { at, first: upper / length, second: lower / length }
}

// A matrix as seen from another set of axes, which are the rows of `axes`.
type Rotated { matrix: Matrix, axes: Matrix }

fn Rotated.rotate(edit self, rotation: Rotation) {
  Rotation { at, first, second } = rotation
  for column in 0..@matrix.size {
    (upper, lower) = (@matrix[at][column], @matrix[at + 1][column])
    @matrix[at][column] = first.conjugate() * upper + second.conjugate() * lower
    @matrix[at + 1][column] = first * lower - second * upper
  }

  for edit row in @matrix {
    (row[at], row[at + 1]) = rotation.mixed(row[at], row[at + 1])
  }

  for column in 0..@axes.size {
    (@axes[at][column], @axes[at + 1][column]) =
      rotation.mixed(@axes[at][column], @axes[at + 1][column])
  }
}

fn Rotation.mixed(self, left: Number, right: Number) -> (Number, Number) {
  (@first * left + @second * right, @first.conjugate() * right - @second.conjugate() * left)
}

// Clears an entry, by moving it into the one above.
fn Rotated.clear(edit self, row: Size, column: Size) {
  @rotate(Rotation(row - 1, @matrix[row - 1][column], @matrix[row][column]))
}

// Rotates a matrix until it's upper triangular, by the QR algorithm with Wilkinson's shifts.
fn triangular(take matrix: Matrix) -> Rotated {
  size = matrix.size
  rounding = 1e-14 * (matrix.flat_map(row => row.map(entry => entry.size())).max() else 0.0)
  var rotated = Rotated { matrix, axes: identity(size) }
  for column in 0..size {
    for row in reverse column + 2..size { rotated.clear(row, column) }
  }

  for last in reverse 1..size {
    var tries = 0
    while rotated.matrix[last][last - 1].size() > rounding {
      tries += 1
      if tries > 1000 { panic("the QR algorithm didn't converge") }
      var top = last
      while top > 0 and rotated.matrix[top][top - 1].size() > rounding { top -= 1 }
      upper = rotated.matrix[top][top] - shift(rotated.matrix, last)
      rotated.rotate(Rotation(top, upper, rotated.matrix[top + 1][top]))
      for row in top + 2..=last { rotated.clear(row, row - 2) }
    }
  }

  rotated
}

// Returns the eigenvalue of the last two rows and columns that's nearer to their last entry.
fn shift(matrix: Matrix, last: Size) -> Number {
  half_gap = (matrix[last - 1][last - 1] - matrix[last][last]) / 2.0
  root = (half_gap * half_gap + matrix[last][last - 1] * matrix[last - 1][last]).root()
  offset = if (half_gap - root).size() < (half_gap + root).size() { -root } else { root }
  matrix[last][last] + half_gap + offset
}

pub data Eigenpair { value: Number, vector: List<Number> }

pub fn eigenpairs(take matrix: Matrix) -> List<Eigenpair> {
  Rotated { matrix: upper, axes } = triangular(matrix)
  List.filled_by(upper.size, last => {
    value = upper[last][last]
    var weights = List.filled(last + 1, real(1.0))
    for row in reverse 0..last {
      var total = real(0.0)
      for column in row + 1..=last { total += upper[row][column] * weights[column] }

      // Where an eigenvalue is repeated, the total is only rounding, and any weight will do.
      gap = value - upper[row][row]
      weights[row] = if gap.size() <= 1e-11 * value.size() { real(0.0) } else { total / gap }
    }

    Eigenpair { value, vector: product([weights], axes)[0] }
  })
}

fn sample(size: Size) -> Matrix {
  filled(size, size, (row, column) => number.wave(real(F64(row * row + 3 * row * column + column))))
}

test "a solution satisfies its equations" {
  equations = sample(7)
  inverse = solve(List.filled_by(7, row => equations[row] + identity(7)[row]))
  for row, values in product(equations, inverse) {
    for column, value in values { expect (value - identity(7)[row][column]).size() < 1e-12 }
  }
}

test "a matrix only scales each of its eigenvectors, and their values add up to its trace" {
  matrix = each(sample(1), sample(2), sample(12), identity(3))
  var trace_left = real(0.0)
  for at, pair in eigenpairs(matrix) {
    expect pair.vector.any(entry => entry.size() > 0.1)
    for row, image in product(matrix, pair.vector.map(entry => [entry])) {
      expect (image[0] - pair.value * pair.vector[row]).size() < 1e-11
    }

    trace_left += matrix[at][at] - pair.value
  }

  expect trace_left.size() < 1e-11
}
