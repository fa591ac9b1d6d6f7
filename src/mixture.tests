import ./complex { Complex }
import ./material { Material }

fn inverse(value: Complex) -> Complex {
  Complex { re: value.re, im: -value.im } / value.squared_magnitude()
}

// Returns the permittivity of a filling's only sample, for light of about 500 nm.
fn permittivity(filling: Filling) -> Complex {
  frequency = 0.0125
  var total = Complex { re: filling.permittivity[0], im: 0.0 }
  for electrons in filling.electrons {
    resonance = Complex { re: -frequency.powi(2), im: -frequency * electrons.damping }

    total += inverse(resonance) * electrons.density
  }

  total
}

fn parallel(parts: [Part]) -> Complex {
  var filling = Filling { permittivity: [] }
  add_parallel(edit filling, parts, 1.0)
  permittivity(filling)
}

fn series(parts: [Part]) -> Complex {
  var filling = Filling { permittivity: [] }
  add_series(edit filling, parts)
  permittivity(filling)
}

test "parts in parallel average their permittivities, and clear ones in series the inverses" {
  first = each(Material.aluminum, :silver, :zinc_sulfide).drude()
  second = material.clear(1.5)
  share = each(0.01, 0.4, 0.97, 1.0)
  (a, b) = (parallel([Part { material: first, share: 1.0 }]), Complex { re: 2.25, im: 0.0 })
  parts = [Part { material: first, share }, Part { material: second, share: 1.0 - share }]
  expect (parallel(parts) - (a * share + b * (1.0 - share))).squared_magnitude() < 1e-20

  if first.is_metal() { return }
  expected = inverse(a) * share + inverse(b) * (1.0 - share)
  expect (inverse(series(parts)) - expected).squared_magnitude() < 1e-20
}
