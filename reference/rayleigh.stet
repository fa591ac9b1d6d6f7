// A reference that shares no code and no method with the solver. For one color, it writes the field
// in each layer as a sum of plane waves, and solves for them so that the fields match across every
// boundary. This is Rayleigh's method, which is exact for flat layers and for gentle, smooth
// grooves.
import math { tau }
import ./matrix
import ./number { Number, real, wave }
import ./optics { Layer, Ray }

// The groove is a sine whose crest is pushed sideways by `skew` periods. Layers are from the base
// to the cover, and orders are from -`orders` to `orders`.
pub data Problem {
  period: F64,
  depth: F64,
  skew: F64,
  layers: List<Layer>,
  wavelength: F64,
  is_magnetic_along_grooves: Bool,
  orders: Int,
}

fn Problem.permittivity(self, layer: Int) -> Number { @layers[layer].permittivity(@wavelength) }

fn Problem.sideways(self, order: Int) -> F64 { tau * F64(order) / @period }

fn Problem.upward(self, layer: Int, order: Int) -> Number {
  (@permittivity(layer) * (tau / @wavelength).powi(2) - real(@sideways(order).powi(2))).root()
}

// What a field's slope is divided by, to get the quantity that's continuous at a boundary.
fn Problem.stiffness(self, layer: Int) -> Number {
  if @is_magnetic_along_grooves { @permittivity(layer) } else { real(1.0) }
}

// `direction` is 1 for up and -1 for down.
data Wave { layer: Int, direction: F64, order: Int }

const points = 64

// Returns one wave's part in the jump across the top of a layer, as Fourier coefficients of the
// field and of its slope.
fn Problem.jump(self, plane: Wave, boundary: Int) -> List<Number> {
  harmonics = 2 * @orders + 1
  var jump = List.filled(2 * harmonics, real(0.0))
  if plane.layer != boundary and plane.layer != boundary + 1 { return jump }
  (sign, lift) = if plane.layer == boundary {
    (1.0, @layers[boundary].thickness)
  } else {
    (-1.0, 0.0)
  }

  (kx, ky) = (@sideways(plane.order), @upward(plane.layer, plane.order) * plane.direction)
  for point in 0..points {
    t = F64(point) / F64(points)
    (height, rise) = (-0.5 * (tau * t).cos(), 0.5 * tau * (tau * t).sin())
    field = wave(real(kx * @period * (t + @skew * height)) + ky * (@depth * height + lift)) * sign
    slope = field * (ky * @period * (1.0 + @skew * rise) - real(kx * @depth * rise))
      / @stiffness(plane.layer)
    for harmonic in 0..harmonics {
      weight = wave(real(-tau * F64(harmonic - @orders) * t))
      jump[harmonic] += field * weight
      jump[harmonics + harmonic] += slope * weight
    }
  }

  jump
}

// Lists the reflected beams and then the transmitted ones, each from left to right.
pub fn Problem.beams(self) -> List<Ray> {
  cover = @layers.size - 1
  var unknowns = List<Wave>()
  for layer in reverse 0..@layers.size {
    for order in -@orders..=@orders {
      if layer > 0 { unknowns.push(Wave { layer, direction: 1.0, order }) }
      if layer < cover { unknowns.push(Wave { layer, direction: -1.0, order }) }
    }
  }

  // The incoming wave is the right side. That flips every sign, which no brightness depends on.
  var equations = List.filled(unknowns.size, List<Number>())
  for plane in unknowns + [Wave { layer: cover, direction: -1.0, order: 0 }] {
    jumps = List.filled_by(cover, boundary => @jump(plane, boundary)).flat_map(jump => jump)
    for at, value in jumps { equations[at].push(value) }
  }

  var rays = List<Ray>()
  for at, amplitude in matrix.solve(equations).flat_map(row => row) {
    Wave { layer, order, .. } = unknowns[at]
    flow = @upward(layer, order) / @stiffness(layer) / (@upward(cover, 0) / @stiffness(cover))
    if (layer == 0 or layer == cover) and flow.re > 0.0 {
      rays.push(Ray {
        is_reflected: layer == cover,
        order,
        brightness: amplitude.size().powi(2) * flow.re,
      })
    }
  }

  rays
}

test "the reference conserves energy" {
  problem = Problem {
    period: 800.0,
    depth: 80.0,
    skew: 0.1,
    layers: [Layer { index: 1.5 }, Layer { index: 2.38, thickness: 50.0 }, Layer { index: 1.0 }],
    wavelength: 532.0,
    is_magnetic_along_grooves: each(false, true),
    orders: 8,
  }

  expect math.sum_of(problem.beams(), ray => ray.brightness).is_near(1.0, 1e-5)
}
