// The reasons to doubt a foil's figures, even when its runs balance.
import ./foil { Foil }
import ./material { Material }

// Whether this is silver or the maker's own metal, on a profile that has a wall anywhere.
pub spec fn is_metal_at_wall(foil: Foil, material: Material) -> Bool {
  (material == :silver or (material is :metal(drude) and drude.plasma_ev > 0))
    and any segment in foil.profile.outline().segments(1) {
      segment.start == segment.end and segment.rise != 0
    }
}

// Coatings are numbered from 1.
pub fn metal_at_wall(number: Int) -> Text {
  "coating {number} is a metal at a wall, which can put a beam off by 20 points or more. "
    + "Check it on a finer grid."
}
