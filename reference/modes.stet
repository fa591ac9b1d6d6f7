// A reference for deep grooves, metals and corners, which shares no code and no method with the
// solver. It cuts the foil into slabs, finds each slab's modes for one color, and joins them.
//
// Where a groove has no wall, the slabs are the layers, in coordinates that follow the groove.
// That's Chandezon's method. A square groove is cut into level slabs with two materials in each,
// which is coupled-wave analysis. Both use Li's rules for products of Fourier series.
import math { tau }
import ./matrix { Matrix }
import ./number { Number, real, wave }
import ./optics { Layer, Ray }

// A triangle's crest, and a square's width, are fractions of the period.
pub type Groove = sine | triangle(crest: F64) | square(width: F64)

// Layers are from the base to the cover, and orders are from -`orders` to `orders`.
pub data Problem {
  period: F64,
  depth: F64,
  groove: Groove,
  layers: List<Layer>,
  wavelength: F64,
  is_magnetic_along_grooves: Bool,
  orders: Int,
}

const points = 1024

// How much the points are crowded toward a corner, where the field changes fastest. With none, a
// square silver groove's beam still wanders by two points at 50 orders.
const crowding = 0.99

// A point on the line that slabs follow, and how fast it moves as the line's parameter runs from 0
// to 1. These lengths are in radians of light in a vacuum.
data Point { x: F64, y: F64, run: F64, rise: F64 }

fn Problem.radians(self, length: F64) -> F64 { tau * length / @wavelength }

// `t` is the parameter. A groove with corners has one at 0 and one at a half.
fn Problem.point(self, t: F64) -> Point {
  (period, depth) = (@radians(@period), @radians(@depth))
  (split, height) = match @groove {
    :sine => return Point {
      x: period * t,
      y: -0.5 * depth * (tau * t).cos(),
      run: period,
      rise: 0.5 * depth * tau * (tau * t).sin(),
    }
    :triangle(crest) => (crest, depth)
    :square(width) => (width, 0.0)
  }

  half = (2.0 * t).floor_mod(1.0)
  along = half - crowding * (tau * half).sin() / tau
  speed = 2.0 * (1.0 - crowding * (tau * half).cos())
  (start, width, rise) = if t < 0.5 { (0.0, split, height) } else { (split, 1.0 - split, -height) }
  Point {
    x: period * (start + width * along),
    y: rise * (along - 0.5),
    run: period * width * speed,
    rise: rise * speed,
  }
}

// A slab has one permittivity where the parameter is under a half, and another beyond that.
data Slab { first: Number, second: Number, thickness: F64 }

// Lists the slabs between the base and the cover, from the bottom up.
fn Problem.slabs(self) -> List<Slab> {
  lift = if @groove is :square(_) { @depth } else { 0.0 }
  var tops: List<F64> = [0.0]
  for layer in @layers[1..@layers.size - 1] { tops.push(tops[tops.size - 1] + layer.thickness) }
  var cuts = tops + tops.map(top => top + lift)
  cuts.sort_by(cut => cut)
  cuts.dedup()
  List.filled_by(cuts.size - 1, at => {
    middle = (cuts[at] + cuts[at + 1]) / 2.0
    Slab {
      first: @layers[tops.count(top => top + lift < middle)].permittivity(@wavelength),
      second: @layers[tops.count(top => top < middle)].permittivity(@wavelength),
      thickness: @radians(cuts[at + 1] - cuts[at]),
    }
  })
}

fn Problem.harmonics(self) -> Size { 2 * @orders + 1 }

// What a field's slope is divided by, to get the quantity that's continuous at a boundary.
fn Problem.stiffness(self, permittivity: Number) -> Number {
  if @is_magnetic_along_grooves { permittivity } else { real(1.0) }
}

// Returns the Fourier coefficients from -`highest` to `highest`, of a function of the parameter.
fn series(highest: Int, value_at: fn(F64) -> Number) -> List<Number> {
  var coefficients = List.filled(2 * highest + 1, real(0.0))
  for at in 0..points {
    t = (F64(at) + 0.5) / F64(points)
    value = value_at(t) / F64(points)
    for harmonic, edit coefficient in coefficients {
      coefficient += value * wave(real(-tau * F64(harmonic - highest) * t))
    }
  }

  coefficients
}

// Returns the matrix that multiplies a series by a function of the point and its permittivity.
fn Problem.multiplier(self, slab: Slab, factor: fn(Point, Number) -> Number) -> Matrix {
  coefficients =
    series(2 * @orders, t => factor(@point(t), if t < 0.5 { slab.first } else { slab.second }))
  matrix.filled(
    @harmonics(),
    @harmonics(),
    (row, column) => coefficients[2 * @orders + row - column],
  )
}

// `rate` is the phase that it gains with height, and `shape` is the series of its field and then of
// its flux. Both of those are continuous from one slab to the next.
data Mode { rate: Number, shape: List<Number> }

// Lists a slab's modes, from the one that dies away fastest upward to the one that does downward.
fn Problem.modes(self, slab: Slab) -> List<Mode> {
  size = @harmonics()
  stiff = @multiplier(slab, (point, medium) => @stiffness(medium) * point.run)
  soft = @multiplier(slab, (point, medium) => real(point.run) / @stiffness(medium))
  mass = @multiplier(slab, (point, medium) => medium * point.run / @stiffness(medium))
  tilt = @multiplier(slab, (point, _) => real(point.rise))
  turns = List.filled_by(size, harmonic => tau * F64(harmonic - @orders))

  // A shape decides the sideways flux, in the upper rows, and the field's upward slope, in the
  // lower.
  given = matrix.identity(2 * size)
  slopes = matrix.solve(
    List.filled_by(size, row => stiff[row] + tilt[row] + given[row].map(one => one * turns[row]))
      + List.filled_by(size, row => tilt[row].map(value => -value) + soft[row] + given[size + row])
  )
  flux_slopes = matrix.filled(size, 2 * size, (row, column) => {
    (if column < size { mass[row][column] } else { real(0.0) }) - slopes[row][column] * turns[row]
  })

  // A mode that doesn't die away at all is placed by the way that it travels.
  matrix.eigenpairs(slopes[size..] + flux_slopes)
    .map(pair => Mode { rate: pair.value, shape: pair.vector })
    .sorted_by(mode => -mode.rate.im - 1e-6 * mode.rate.re)
}

// `direction` is 1 for up and -1 for down.
fn Problem.plane_wave(self, medium: Number, order: Int, direction: F64) -> Mode {
  sideways = F64(order) * @wavelength / @period
  rate = (medium - real(sideways * sideways)).root() * direction
  field = series(@orders, t => wave(rate * @point(t).y + real(sideways * @point(t).x)))
  flux = series(@orders, t => {
    Point { x, y, run, rise } = @point(t)
    wave(rate * y + real(sideways * x)) * (rate * run - real(sideways * rise)) / @stiffness(medium)
  })

  Mode { rate, shape: field + flux }
}

// The base or the cover. Its first modes are the plane waves of these orders, which travel away.
data Side { medium: Number, orders: List<Int>, leaving: List<Mode> }

fn Problem.side(self, layer: Layer, direction: F64) -> Side {
  medium = layer.permittivity(@wavelength)
  orders = List
    .filled_by(@harmonics(), harmonic => harmonic - @orders)
    .filter(order => F64(order.abs()) * @wavelength < layer.index * @period)
  modes = @modes(Slab { first: medium, second: medium, thickness: 0.0 })
  fading = @harmonics() - orders.size
  clinging = if direction > 0.0 { modes.first_items(fading) } else { modes.last_items(fading) }
  Side {
    medium,
    orders,
    leaving: orders.map(order => @plane_wave(medium, order, direction)) + clinging,
  }
}

fn shapes(modes: [Mode]) -> Matrix { modes.map(mode => mode.shape) }

// Each row of the result is for one of the falling shapes. It says how much of each shape below is
// set off, and then how much of each rising one.
fn scatter(below: Matrix, rising: Matrix, falling: Matrix) -> Matrix {
  terms = below + rising.map(shape => shape.map(value => -value)) + falling
  matrix.transposed(matrix.solve(matrix.transposed(terms)))
}

// Lists the reflected beams and then the transmitted ones, each from left to right.
pub fn Problem.beams(self) -> List<Ray> {
  size = @harmonics()
  (base, cover) = (@side(@layers[0], -1.0), @side(@layers[@layers.size - 1], 1.0))

  // The fields that the foil so far allows at its top, and what each one sends into the base.
  var allowed = shapes(base.leaving), sent = matrix.identity(size)
  for slab in @slabs() {
    modes = @modes(slab)
    (rising, falling) = (modes[..size], modes[size..])
    amounts = scatter(allowed, shapes(rising), shapes(falling))
    descents = falling.map(mode => wave(-mode.rate * slab.thickness))
    ascents = rising.map(mode => wave(mode.rate * slab.thickness))
    passed = matrix.filled(size, size, (row, column) => descents[row] * amounts[row][column])
    returned = matrix.filled(size, size, (row, column) => {
      descents[row] * amounts[row][size + column] * ascents[column]
    })

    echoes = matrix.product(returned, shapes(rising))
    allowed = matrix.filled(
      size,
      2 * size,
      (row, column) => falling[row].shape[column] + echoes[row][column],
    )
    sent = matrix.product(passed, sent)
  }

  incoming = @plane_wave(cover.medium, 0, -1.0)
  amounts = scatter(allowed, shapes(cover.leaving), [incoming.shape])[0]
  transmitted = matrix.product([amounts[..size]], sent)[0]
  power = @power(incoming, cover)
  @rays(cover, amounts[size..], power) + @rays(base, transmitted, power)
}

fn Problem.power(self, mode: Mode, side: Side) -> F64 {
  (mode.rate / @stiffness(side.medium)).size()
}

fn Problem.rays(self, side: Side, amounts: [Number], incoming: F64) -> List<Ray> {
  List.filled_by(side.orders.size, at => Ray {
    is_reflected: side.leaving[at].rate.re > 0.0,
    order: side.orders[at],
    brightness: amounts[at].size().powi(2) * @power(side.leaving[at], side) / incoming,
  })
}
