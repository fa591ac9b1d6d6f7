// What a depth is judged by: one reflected beam, in a groove that's deep enough to trust.
import ./layout { Layout }
import ./units { Length, Nanometers }

// In a shallower groove, where a metal's faces fall in their cells can pass for wear.
const min_cells_to_judge = 20

// `order` is the reflected beam's. A new stamp of under `least_depth` is too shallow to judge,
// though a deeper one may wear below that.
pub data Criteria { order: Int, least_depth: Nanometers }

// Whether the grid can judge a new stamp of this depth, which takes 20 cells if any coating is a
// metal.
pub spec fn can_judge(layout: Layout, depth: Nanometers) -> Bool {
  layout.spans(depth, 20)
    or every coating in layout.foil.coatings { coating.material.drude().plasma_ev == 0 }
}

pub fn Criteria.new(layout: Layout) -> Criteria {
  claim result.order == layout.foil.beam_order
  claim every depth: Length { (depth >= result.least_depth) == can_judge(layout, depth) }

  cells = if layout.foil.has_metal() { min_cells_to_judge } else { 0 }
  picometers = (cells * layout.foil.period_nm.units).ceil_div(layout.columns)
  Criteria { order: layout.foil.beam_order, least_depth: Nanometers.units(picometers) }
}

// Returns the largest cell that would judge a stamp of this depth under a metal.
pub fn cell_to_judge(depth: Nanometers) -> Nanometers {
  Nanometers.units(depth.units / min_cells_to_judge)
}
