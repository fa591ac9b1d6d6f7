// What a sample sits in when a boundary passes through it.
import ./fields { Electrons, Filling }
import ./material { Drude }

// A material, and the share of the sample that it fills.
pub data Part { material: Drude, share: F64 }

// In this file, `travel` is how far light goes in one step, in nanometers.
fn Part.plasma_squared(self, travel: F64) -> F64 { (@material.plasma_frequency() * travel).powi(2) }

// Adds a sample whose field runs along the boundaries. Every part sees the same field, so their
// permittivities are averaged.
pub fn add_parallel(edit filling: Filling, parts: [Part], travel: F64) {
  at = filling.permittivity.size
  var permittivity = 0.0
  for part in parts {
    permittivity += part.share * part.material.background_permittivity()
    if not part.material.is_metal() { continue }
    density = part.share * part.plasma_squared(travel)
    filling.electrons.push(Electrons {
      at,
      density,
      damping: part.material.damping_frequency() * travel,
    })
  }

  filling.permittivity.push(permittivity)
}

// Adds a sample whose field crosses the boundaries between clear media. Every part carries the
// same flux, so the inverses of their permittivities are averaged.
pub fn add_series(edit filling: Filling, parts: [Part]) {
  require not parts.any(part => part.material.is_metal())

  var inverse = 0.0
  for part in parts {
    inverse += part.share / part.material.background_permittivity()
  }

  filling.permittivity.push(1.0 / inverse)
}
