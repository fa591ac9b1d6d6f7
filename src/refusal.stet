// The reasons that a foil is refused, and how each is worded.
import ./layout { min_cells }
import ./phrases { neck_or_gap, needs_grid }
import ./pinch { Pinch }
import ./stability { TimeStep }
import ./units { Length, Nanometers, nanometers, rounded_down, short }

// Coatings are numbered from 1, and `thickness` and `width` are in nanometers.
pub type Refusal =
  | unstable_step(step: TimeStep, longest: TimeStep)
  | thin_coating(number: Int, thickness: Length)
  | thin_on_slope(number: Int, thickness: F64)
  | thin_at_wall(Pinch)
  | unresolved_depth(worn_depth: Nanometers)
  | narrow_feature(width: F64)
  | coarse_grid(wavelength: Length, largest_cell: F64)
  | no_such_beam(order: Int)

pub fn Refusal.message(self) -> Text {
  match self {
    :unstable_step(step, longest) =>
      "a time step of {step} as is unstable: on this grid, time_step_as can be at most {longest}"
    :thin_coating(number, thickness) =>
      "coating {number} is {short(thickness)} nm thick, " + too_fine(nanometers(thickness))
    :thin_on_slope(number, thickness) =>
      "coating {number} is {short(rounded_down(thickness))} nm thick across the steepest slope, "
        + too_fine(thickness)
    :thin_at_wall(pinch) => "at a depth of {short(pinch.depth)} nm"
      + (if pinch.stamp == :worn { ", once the stamp is worn, " } else { ", " })
      + "{neck_or_gap(pinch.size)} in the coatings, "
      + pinch_too_fine(pinch.size)
    :unresolved_depth(depth) =>
      "the shallowest groove wears down to {short(depth)} nm, " + too_fine(nanometers(depth))
    :narrow_feature(width) =>
      "the profile has a ridge or a groove {short(rounded_down(width))} nm wide, " + too_fine(width)
    :coarse_grid(wavelength, largest_cell) =>
      "the grid is too coarse for {short(wavelength)} nm light in these materials: "
        + needs_grid(rounded_down(largest_cell))
    :no_such_beam(order) =>
      "no color has a reflected beam of order {order}: choose another beam_order, such as 0"
  }
}

// Halves in floating point, since a size across a slope or a spike isn't a whole number of
// picometers. For one that is, the grid can come out a picometer under half. That still resolves
// it, and is kept so that these messages don't change.
fn too_fine(size: F64) -> Text { unresolved(rounded_down(size / F64(min_cells))) }

// Halves exactly, so that the grid is just half of the size that the depth's skipped row would
// show.
fn pinch_too_fine(size: Nanometers) -> Text { unresolved(Nanometers.units(size.units / min_cells)) }

fn unresolved(cell: Nanometers) -> Text { "which the grid can't resolve: " + needs_grid(cell) }
