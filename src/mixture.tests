import ./complex { Complex }
import ./material { Material }

fn inverse(value: Complex) -> Complex {
  Complex { re: value.re, im: -value.im } / value.squared_magnitude()
}

// Returns the permittivity of a medium's only sample, for light of about 500 nm.
fn permittivity(medium: Medium) -> Complex {
  frequency = 0.0125
  var total = Complex { re: medium.permittivity[0], im: 0.0 }
  for electrons in medium.electrons {
    resonance = Complex { re: -frequency.powi(2), im: -frequency * electrons.damping }

    total += inverse(resonance) * electrons.density
  }

  total
}

fn parallel(parts: [Part]) -> Complex {
  var medium = Medium { permittivity: [] }
  add_parallel(edit medium, parts, 1.0)
  permittivity(medium)
}

fn series(parts: [Part]) -> Complex {
  var medium = Medium { permittivity: [] }
  add_series(edit medium, parts)
  permittivity(medium)
}

test "parts in parallel average their permittivities, and clear ones in series the inverses" {
  first = each(Material.aluminum, :silver, :zinc_sulfide).drude()
  second = material.clear(1.5)
  share = each(0.01, 0.4, 0.97, 1.0)
  (a, b) = (parallel([Part { material: first, share: 1.0 }]), Complex { re: 2.25, im: 0.0 })
  parts = [Part { material: first, share }, Part { material: second, share: 1.0 - share }]
  expect (parallel(parts) - (a * share + b * (1.0 - share))).squared_magnitude() < 1e-20

  if first.is_metal() { return }
  expected = inverse(a) * share + inverse(b) * (1.0 - share)
  expect (inverse(series(parts)) - expected).squared_magnitude() < 1e-20
}
