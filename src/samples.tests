// Foils for tests to start from.
import ./foil { Coating, Depths, Foil }
import ./units { Length }

pub fn only(depth: Length) -> Depths { Depths { from: depth, to: depth, step: 1 } }

// A metallized hologram, on a grid of 160 columns.
pub fn hologram() -> Foil {
  Foil {
    period_nm: 800,
    profile: :sine,
    depths_nm: only(100),
    coatings: [Coating { material: :aluminum, thickness_nm: 30 }],
    grid_nm: 5,
  }
}
