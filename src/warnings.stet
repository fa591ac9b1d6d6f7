// The reasons to doubt a foil's figures, even when its runs balance.
import ./foil { Foil }
import ./material { Material, fits_cover }
import ./units { percent }
import ./wear { Embossing }

// Under a metal, the grid's error can outweigh wear in a beam of under 10%. This is in millionths.
const least_trusted = 100_000

// Whether this is silver or the maker's own metal, on a profile that has a wall anywhere.
pub spec fn is_metal_at_wall(foil: Foil, material: Material) -> Bool {
  (material == :silver or (material is :metal(drude) and drude.plasma_ev > 0))
    and any segment in foil.profile.outline().segments(1) {
      segment.start == segment.end and segment.rise != 0
    }
}

// Whether this is a named material, in a foil that has a color which its fit doesn't cover.
pub spec fn is_outside_fit(foil: Foil, material: Material) -> Bool {
  material is not :clear(_) | :metal(_)
    and any wavelength in foil.wavelengths_nm { wavelength < 400 or wavelength > 700 }
}

// Whether any coating is a metal, and the beam that wear is judged by averages under 10%.
pub spec fn is_dim_under_metal(foil: Foil, fresh: Embossing) -> Bool {
  fresh.colors.sum(color => color.brightness(:reflected, foil.beam_order))
      < 100_000 * fresh.colors.size
    and any coating in foil.coatings { coating.material.drude().plasma_ev > 0 }
}

// Coatings are numbered from 1.
pub fn metal_at_wall(number: Int) -> Text {
  "coating {number} is a metal at a wall, which can put a beam off by 20 points or more. "
    + "Check it on a finer grid."
}

pub fn outside_fit(number: Int, name: Str) -> Text {
  "coating {number} is {name}, which is only fitted from 400 to 700 nm."
}

pub fn dim_beam(millionths: Int) -> Text {
  "the chosen beam is only {percent(millionths)} bright, "
    + "so its sensitivity can be several points off. Check beam_order, and try a finer grid."
}

// Lists the warnings in the coatings' order, with a coating's wall first, and then any about the
// chosen depth's new stamp.
pub fn list(foil: Foil, chosen: Embossing?) -> List<Text> {
  claim every at, coating in foil.coatings {
    if is_metal_at_wall(foil, coating.material) { result.has(metal_at_wall(at + 1)) }
  }

  claim every at, coating in foil.coatings {
    if is_outside_fit(foil, coating.material) {
      coating.material.fit_name() is some(name) and result.has(outside_fit(at + 1, name))
    }
  }

  claim if chosen is some(fresh) and is_dim_under_metal(foil, fresh) {
    result.last() == dim_beam(fresh.mean_brightness(foil.beam_order))
  }

  has_wall = foil.profile.outline().has_wall()
  is_fitted = foil.wavelengths_nm.all(fits_cover)
  var warnings = List<Text>()
  for at, coating in foil.coatings {
    if has_wall and is_doubtful_at_wall(coating.material) { warnings.push(metal_at_wall(at + 1)) }
    if not is_fitted and coating.material.fit_name() is some(name) {
      warnings.push(outside_fit(at + 1, name))
    }
  }

  if chosen is some(fresh) and foil.has_metal() {
    brightness = fresh.mean_brightness(foil.beam_order)
    if brightness < least_trusted { warnings.push(dim_beam(brightness)) }
  }

  warnings
}

// Light crowds into silver's sharp corners, where no practical grid settles it. Any other metal but
// aluminum, which has been measured, is taken to be as bad.
fn is_doubtful_at_wall(material: Material) -> Bool {
  match material {
    :silver => true
    :metal(drude) => drude.is_metal()
    :aluminum | :zinc_sulfide | :clear(_) => false
  }
}
