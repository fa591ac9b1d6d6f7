// What a sample sits in when a boundary passes through it.
import ./fields { Electrons, Medium }
import ./material { Drude }

// A material, and the share of the sample that it fills.
pub data Part { material: Drude, share: F64 }

pub fn Part.is_metal(self) -> Bool { @material.plasma_ev > 0 }

// In this file, `travel` is how far light goes in one step, in nanometers.
fn Part.plasma_squared(self, travel: F64) -> F64 { (@material.plasma_frequency() * travel).powi(2) }

// Adds a sample whose field runs along the boundaries. Every part sees the same field, so their
// permittivities are averaged.
pub fn add_parallel(edit medium: Medium, parts: [Part], travel: F64) {
  at = medium.permittivity.size
  var permittivity = 0.0
  for part in parts {
    permittivity += part.share * part.material.background_permittivity()
    if not part.is_metal() { continue }
    density = part.share * part.plasma_squared(travel)
    medium.electrons.push(Electrons {
      at,
      density,
      damping: part.material.damping_frequency() * travel,
    })
  }

  medium.permittivity.push(permittivity)
}

// Adds a sample whose field crosses the boundaries. Every part carries the same flux, so the
// inverses of their permittivities are averaged. A metal's electrons then pile up at its face, and
// that charge pulls them back like a spring.
pub fn add_series(edit medium: Medium, parts: [Part], travel: F64) {
  require parts.count(part => part.is_metal()) <= 1

  var inverse = 0.0
  for part in parts {
    inverse += part.share / part.material.background_permittivity()
  }

  if parts.first_where(part => part.is_metal()) is some(metal) {
    background = metal.material.background_permittivity()

    // The field in the metal over the sample's, before any charge has moved.
    focus = 1.0 / (inverse * background)
    medium.electrons.push(Electrons {
      at: medium.permittivity.size,
      density: metal.share * focus * focus * metal.plasma_squared(travel),
      damping: metal.material.damping_frequency() * travel,
      spring: (1.0 - metal.share * focus) / background * metal.plasma_squared(travel),
    })
  }

  medium.permittivity.push(1.0 / inverse)
}
