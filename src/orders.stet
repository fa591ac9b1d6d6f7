// The grating equation: which beams leave a foil that's lit head-on, and in which directions.
import math { pi }
import ./units { Index, Length }

// Order m leaves at sin(angle) = m * wavelength / (index * period). A beam that would only graze
// the foil carries no light away, so it doesn't count.
pub spec fn can_leave(order: Int, period: Length, wavelength: Length, index: Index) -> Bool {
  -index.units * period.units < order * wavelength.units * 1000 < index.units * period.units
}

pub fn highest(period: Length, wavelength: Length, index: Index) -> Int {
  claim 0 <= result <= 10_000_000
  claim every order: Int {
    (-result <= order <= result) == can_leave(order, period, wavelength, index)
  }

  (index.units * period.units - 1) / (wavelength.units * 1000)
}

// Lists the orders that travel away through a clear medium of this index, from left to right.
pub fn allowed(period: Length, wavelength: Length, index: Index) -> List<Int> {
  claim every order: Int {
    result.has(order) == can_leave(order, period, wavelength, index)
  }

  // No beam is counted twice, and the mirror reflection is never missing.
  claim every at in 1..result.size { result[at - 1] < result[at] }
  claim result.has(0)

  last = highest(period, wavelength, index)
  orders = List.filled_by(2 * last + 1, at => at - last)
  prove every order in -last..last + 1 { orders[order + last] == order }
  orders
}

// Returns the angle from the foil's normal. A positive one leans toward the profile's larger x.
pub fn angle_degrees(order: Int, period: Length, wavelength: Length, index: Index) -> F64 {
  require order.abs() <= highest(period, wavelength, index)

  (F64(order * wavelength.units * 1000) / F64(index.units * period.units)).asin().to_degrees()
}

// Returns the order that's within 0.2% in wavelength of running along the foil, if there is one.
// Its light takes so long to leave that a run may never balance.
pub fn grazing(period: Length, wavelength: Length, index: Index) -> Int? {
  (span, wave) = (index.units * period.units, wavelength.units * 1000)
  nearest = (span + wave / 2) / wave
  if (nearest * wave - span).abs() * 500 <= span { nearest } else { none }
}

// Returns the first order that can't leave, if a grid of this many columns may let it out, or is
// within 0.2% of that. Such a grid sees a ripple as a little longer than it is.
pub fn stray(period: Length, wavelength: Length, index: Index, columns: Int) -> Int? {
  next = highest(period, wavelength, index) + 1
  seen = (pi * F64(next) / F64(columns)).sin() * F64(columns) / pi
  reach = units.ratio(index) * units.nanometers(period) / units.nanometers(wavelength)
  if seen <= 1.002 * reach { next } else { none }
}

test stray {
  500, 756, 1.5, 10  => 1
  500, 756, 1.5, 125 => none
  500, 770, 1.5, 10  => none
  1000, 505, 1, 20   => 2
}

test grazing {
  1000, 500, 1   => 2
  1000, 501, 1   => 2
  1000, 499, 1   => 2
  1000, 501.1, 1 => none
  900, 450, 1.5  => 3
  200, 650, 1    => none
}

test allowed {
  1000, 450, 1     => [-2, -1, 0, 1, 2]
  1000, 650, 1     => [-1, 0, 1]
  1000, 650, 1.5   => [-2, -1, 0, 1, 2]
  300, 650, 1.5    => [0]
  1000, 500, 1     => [-1, 0, 1]
  1000, 499.999, 1 => [-2, -1, 0, 1, 2]
  500, 550, 1.1    => [0]
}

test "angles follow the grating equation" {
  expect angle_degrees(0, 1000, 500, 1) == 0.0
  expect angle_degrees(1, 1000, 500, 1).is_near(30.0, 1e-9)
  expect angle_degrees(-2, 1000, 375, 1.5).is_near(-30.0, 1e-9)
}

test "the outermost beam points away from the foil" (
  period: Length,
  wavelength: Length,
  index: Index,
) {
  angle = angle_degrees(highest(period, wavelength, index), period, wavelength, index)
  expect 0.0 <= angle < 90.0
}
