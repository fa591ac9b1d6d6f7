// Foils for tests to start from.
import ./foil { Coating, DepthRange, DepthStep, Depths, Foil }
import ./material { Drude, Material }
import ./units { Length }

pub fn range(from: Length, to: Length, step: DepthStep) -> Depths {
  :range(DepthRange { from, to, step })
}

pub fn only(depth: Length) -> Depths { range(depth, depth, 1) }

// A metallized hologram, on a grid of 160 columns.
pub fn hologram() -> Foil {
  Foil {
    period_nm: 800,
    profile: :sine,
    depths_nm: only(100),
    coatings: [Coating { material: :aluminum, thickness_nm: 30 }],
    wavelengths_nm: [450, 532, 650],
    beam_order: 0,  // Every period has this one.
    grid_nm: 5,
  }
}

// Square grooves under aluminum, where two cells are 8 nm.
pub fn walled(thickness_nm: Length, depths_nm: Depths) -> Foil {
  Foil {
    ..hologram(),
    profile: :square,
    depths_nm,
    coatings: [Coating { material: :aluminum, thickness_nm }],
    grid_nm: 4,
  }
}

// Bare embossed film, on a grid that's coarse enough to be quick.
pub fn bare_film() -> Foil {
  Foil {
    period_nm: 800,
    profile: :sine,
    depths_nm: only(200),
    coatings: [],
    wavelengths_nm: [500, 650],
    grid_nm: 32,
  }
}

// A real metal's skin needs cells of about 8 nm, which is slow. This one has so few electrons that
// bare_film's grid resolves it in 650 nm light, where it still reflects as a metal does.
pub const coarse_grid_metal = Material.metal(Drude { plasma_ev: 4, damping_ev: 0.3 })
