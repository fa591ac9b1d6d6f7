// Finds the depths that are skipped because a wall pinches their coatings to under two cells.
import ./layout { Layout }
import ./units { Length, Nanometers, rounded_down }

pub type Stamp = new | worn

// Why a depth is skipped. `depth` is the new stamp's, and `size` is rounded down to a picometer.
pub data Pinch { depth: Length, stamp: Stamp, size: Nanometers }

// Whether a wall leaves a neck or a gap of under two cells in a groove of this depth.
pub spec fn is_pinched(layout: Layout, groove: Nanometers) -> Bool {
  thinnest(layout, groove) < 2.0 * layout.cell()
}

fn thinnest(layout: Layout, groove: Nanometers) -> F64 {
  layout.relief(groove).thinnest_pinch(layout.foil.layers())
}

// Returns the thinnest neck or gap that a wall leaves in one groove, if that's under two cells.
pub fn pinch_in_groove(layout: Layout, groove: Nanometers) -> Nanometers? {
  claim (result is not none) == is_pinched(layout, groove)

  size = thinnest(layout, groove)
  if size < layout.least_size() { rounded_down(size) } else { none }
}

// Returns the thinner of the new and the worn stamp's pinches, or none if this depth can be run.
pub fn pinch_in_either_stamp(layout: Layout, depth: Length) -> Pinch? {
  spec worn_depth = layout.foil.worn_depth(depth)
  claim (result is not none) == (is_pinched(layout, depth) or is_pinched(layout, worn_depth))
  claim if result is some(pinch) {
    pinch.depth == depth
      and is_pinched(layout, if pinch.stamp == :worn { worn_depth } else { depth })
  }

  new = pinch_in_groove(layout, depth)
  worn = pinch_in_groove(layout, layout.foil.worn_depth(depth))
  if worn is some(size) and (new is not some(new_size) or size < new_size) {
    return Pinch { depth, stamp: :worn, size }
  }

  new.map(size => Pinch { depth, stamp: :new, size })
}

// Returns the widest of the depths' pinches, or none if any depth can be run.
//
// A pinch opens and closes as the depth changes, so the shallowest and the deepest aren't enough.
// But it opens no faster than the depth changes, so a thin one settles the next deeper ones too.
pub fn widest_if_all_pinched(layout: Layout) -> Pinch? {
  var widest = try pinch_in_either_stamp(layout, layout.foil.depths_nm.shallowest())
  var latest = widest
  for depth in layout.foil.depths_nm.ascending()[1..] {
    // The picometer makes up for rounding the size down.
    if latest.size + 0.001 + (depth - latest.depth) <= widest.size { continue }
    latest = try pinch_in_either_stamp(layout, depth)
    if latest.size > widest.size { widest = latest }
  }

  widest
}
