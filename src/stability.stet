// Which time steps keep the fields from growing without bound. The rule is Courant's, with a term
// for a metal's electrons:
//
//   2 (c step / cell)² + (plasma frequency × step / 2)² < 1
//
// It uses the speed of light in a vacuum, which no material here exceeds.
import ./material { Energy }
import ./units { Length }

pub type Attoseconds = Decimal(3)
pub type TimeStep = Attoseconds where 0 < it <= 1_000_000

pub type Columns = Int where 1 <= it <= 1_000_000

// All that a step's stability depends on. Cells are squares, and `columns` of them span the period.
pub data Conditions { period: Length, columns: Columns, highest_plasma: Energy }

// In meters per second, or picometers per billion zeptoseconds.
const light_speed = 299_792_458

// Twice the reduced Planck constant in meV zs, rounded down, which is the safe side.
const two_hbar = 1_316_423_913

const million = 1_000_000

// Whether 2 (a / b)² + (c / d)² < 1, in exact arithmetic.
spec fn is_below_one(a: Int, b: Int, c: Int, d: Int) -> Bool {
  2 * (a * d) * (a * d) + (c * b) * (c * b) < (b * d) * (b * d)
}

// The rule at the top of this file.
pub spec fn is_stable(step: TimeStep, conditions: Conditions) -> Bool {
  is_below_one(
    light_speed * step.units * conditions.columns,
    conditions.period.units * 1_000_000_000,
    conditions.highest_plasma.units * step.units,
    two_hbar,
  )
}

// Both terms are rounded up to millionths, so this errs only toward refusing.
pub fn accepts(step: TimeStep, conditions: Conditions) -> Bool {
  claim if result { is_stable(step, conditions) }

  // No wave is asked to cross a whole cell in one step.
  claim if result {
    light_speed * step.units * conditions.columns < conditions.period.units * 1_000_000_000
  }

  travel = i128(light_speed) * step.units * conditions.columns
  period = i128(conditions.period.units) * 1_000_000_000
  swing = i128(conditions.highest_plasma.units) * step.units
  courant = millionths_above(travel, period)
  plasma = millionths_above(swing, two_hbar)
  if 2 * courant * courant + plasma * plasma >= million * million { return false }
  proof rounding_up_is_safe(travel, period, swing, two_hbar, courant, plasma)
  true
}

fn millionths_above(numerator: i128, denominator: i128) -> i128 {
  require numerator >= 0, denominator > 0

  claim result > 0 and numerator * million <= result * denominator

  numerator * million / denominator + 1
}

proof fn rounding_up_is_safe(a: Int, b: Int, c: Int, d: Int, first: Int, second: Int) {
  require a >= 0, b > 0, c >= 0, d > 0
  require a * million <= first * b, c * million <= second * d
  require 2 * first * first + second * second < million * million

  claim is_below_one(a, b, c, d)

  // Over the common denominator b d, each term's square is at most that of its rounded version.
  squares_keep_order(a * d, first, b * d)
  squares_keep_order(c * b, second, b * d)
}

proof fn squares_keep_order(numerator: Int, millionths: Int, denominator: Int) {
  require 0 <= numerator * million <= millionths * denominator

  claim numerator * numerator * million * million
    <= millionths * millionths * (denominator * denominator)
}

// Returns the longest step that's accepted.
pub fn longest_step(conditions: Conditions) -> TimeStep {
  var low: TimeStep = 0.001, high: TimeStep = 1_000_000
  while high - low > 0.001 {
    middle = Attoseconds.units((low.units + high.units) / 2)
    if accepts(middle, conditions) { low = middle } else { high = middle }
  }

  low
}

// Returns how far light travels in a vacuum in this time, in nanometers.
pub fn light_travel(step: TimeStep) -> F64 { F64(step.units) * F64(light_speed) / 1e12 }

fn four_nm_cells(highest_plasma: Energy) -> Conditions {
  Conditions { period: 1000, columns: 250, highest_plasma }
}

test "without a metal, the limit is Courant's" {
  // Light takes 9.4346 as to go 4 nm / sqrt(2).
  expect longest_step(four_nm_cells(0)) == 9.434
  expect not accepts(9.435, four_nm_cells(0))
  expect light_travel(9.434).is_near(4.0 / F64(2).sqrt(), 1e-3)
}

test "a metal shortens the limit" {
  expect longest_step(four_nm_cells(15.6)) == 9.376
  expect longest_step(four_nm_cells(100)) == 7.668
}

test "every step up to the longest is accepted, and none beyond it" (
  period: Length,
  grid: Length,
  highest_plasma: Energy,
  step: TimeStep,
) {
  conditions = Conditions { period, columns: period.units.ceil_div(grid.units), highest_plasma }
  longest = longest_step(conditions)
  expect accepts(longest, conditions)
  expect accepts(step, conditions) == (step <= longest)
}
