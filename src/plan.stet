// Chooses the grid and the time step for a foil, or refuses the foil. The solver takes only a Plan,
// so it can't be given a foil that would have been refused.
import ./foil { Foil, Loss, worn_by }
import ./layout { Layout, min_cells }
import ./material { Energy }
import ./orders
import ./pinch { is_pinched, widest_if_all_pinched }
import ./profile { Segment }
import ./refusal { Refusal }
import ./stability { Attoseconds, Columns, Conditions, TimeStep }
import ./units { Length, Nanometers, nanometers }

const min_cells_per_wavelength = 10.0

// In a shallower groove, where a metal's faces fall in their cells can pass for wear.
const min_cells_to_judge = 20

pub type Plan { pub readonly layout: Layout, pub readonly time_step: TimeStep }
  // The step is stable, and no coating has denser electrons than that allows for.
  claim stability.is_stable(@time_step, conditions(@layout))
  claim every coating in @layout.foil.coatings { @layout.spans(coating.thickness_nm, 2) }
  // Even a worn stamp's shallowest groove is two cells deep.
  claim @layout.spans(@layout.foil.shallowest_groove(), 2)
  // Every ridge is two cells wide at its foot, and every groove at its mouth.
  claim @layout.outline.narrowest_feature().units * @layout.columns >= 2 * 1_000_000
  claim spans_slopes(@layout, @layout.foil.depths_nm.deepest())

// Whether a coating is two cells thick at right angles to a slope. Its thickness there is its
// height times the slope's cosine. A wall has no coating.
spec fn spans_slope(
  height: Length,
  segment: Segment,
  depth: Nanometers,
  period: Length,
  columns: Int,
) -> Bool {
  width = segment.end - segment.start
  (run, rise, cells) =
    (width * period.units, segment.rise * depth.units, height.units * columns * width)
  width == 0 or cells * cells >= 2 * 2 * (run * run + rise * rise)
}

spec fn spans_slopes(layout: Layout, depth: Nanometers) -> Bool {
  every coating in layout.foil.coatings {
    every segment in layout.outline.segments(1) {
      spans_slope(coating.thickness_nm, segment, depth, layout.foil.period_nm, layout.columns)
    }
  }
}

// Whether a groove of this depth may be simulated.
pub spec fn Plan.resolves(self, depth: Nanometers) -> Bool {
  @resolves_layers(depth) and not is_pinched(@layout, depth)
}

// Whether the grid can see a groove of this depth, and each coating on each of its slopes.
pub spec fn Plan.resolves_layers(self, depth: Nanometers) -> Bool {
  @layout.spans(depth, 2) and spans_slopes(@layout, depth)
}

// Whether the grid can judge a new stamp of this depth, which takes 20 cells if any coating is a
// metal.
pub spec fn Plan.can_judge(self, depth: Nanometers) -> Bool {
  @layout.spans(depth, 20)
    or every coating in @layout.foil.coatings { coating.material.drude().plasma_ev == 0 }
}

// Layers are only checked at the shallowest depth and the deepest, which covers every depth between
// them, new or worn.
pub proof fn resolves_range(plan: Plan, depth: Length) {
  require plan.foil().depths_nm.shallowest() <= depth <= plan.foil().depths_nm.deepest()

  claim plan.resolves_layers(depth) and plan.resolves_layers(plan.foil().worn_depth(depth))

  // A shallower groove has gentler slopes, and wear keeps depths in their order.
  resolves_between(plan, depth)
  resolves_between(plan, plan.foil().worn_depth(depth))
}

// The same two checks cover every stage of life.
pub proof fn resolves_stage(plan: Plan, depth: Length, loss: Loss) {
  require plan.foil().depths_nm.shallowest() <= depth <= plan.foil().depths_nm.deepest()
  require plan.foil().life is some(limits) and loss <= limits.last_stage()

  claim plan.resolves_layers(worn_by(depth, loss))

  resolves_between(plan, worn_by(depth, loss))
}

proof fn resolves_between(plan: Plan, depth: Nanometers) {
  require plan.foil().shallowest_groove() <= depth <= plan.foil().depths_nm.deepest()

  claim plan.resolves_layers(depth)

  foil = plan.foil()
  prove every coating in foil.coatings {
    every segment in plan.layout.outline.segments(1) {
      spans_slope(coating.thickness_nm, segment, depth, foil.period_nm, plan.layout.columns)
    }
  } by {
    shallower_is_gentler(segment.rise, depth.units, foil.depths_nm.deepest().units)
  }
}

proof fn shallower_is_gentler(rise: Int, shallow: Int, deep: Int) {
  require 0 <= shallow <= deep

  claim (rise * shallow) * (rise * shallow) <= (rise * deep) * (rise * deep)
}

// Returns the largest cell that would judge a stamp of this depth under a metal.
pub fn cell_to_judge(depth: Nanometers) -> Nanometers {
  Nanometers.units(depth.units / min_cells_to_judge)
}

pub fn Plan.new(take foil: Foil) -> Plan {
  // A step that's asked for is used or refused, and never quietly changed.
  claim if succeeds and (old foil).time_step_as is some(asked) { result.time_step == asked }
  claim if succeeds {
    result.layout.foil == old foil and result.layout == Layout(old foil)
  }

  layout = Layout(foil)
  check_layers(layout)
  check_features(layout)
  check_spikes(layout)
  check_slopes(layout)
  check_wavelengths(layout)
  check_beam(layout.foil)
  check_walls(layout)
  time_step = choose_step(layout.foil.time_step_as, conditions(layout))
  Plan { layout, time_step }
}

pub fn Plan.foil(self) -> read Foil { @layout.foil }

// Returns each wavelength's frequency, in radians per step.
pub fn Plan.frequencies(self) -> List<F64> {
  travel = stability.light_travel(@time_step)
  @layout.foil.wavelengths_nm.map(wavelength => units.frequency(wavelength) * travel)
}

// Whether a new stamp of this depth is too shallow to be given a sensitivity.
pub fn Plan.is_shallow(self, depth: Nanometers) -> Bool {
  claim result == not @can_judge(depth)

  @layout.foil.has_metal()
    and depth.units * @layout.columns < min_cells_to_judge * @layout.foil.period_nm.units
}

fn conditions(layout: Layout) -> Conditions {
  claim result.period == layout.foil.period_nm and result.columns == layout.columns
  claim every coating in layout.foil.coatings {
    coating.material.drude().plasma_ev <= result.highest_plasma
  }

  Conditions {
    period: layout.foil.period_nm,
    columns: layout.columns,
    highest_plasma: highest_plasma(layout.foil),
  }
}

fn highest_plasma(foil: Foil) -> Energy {
  claim every coating in foil.coatings { coating.material.drude().plasma_ev <= result }

  foil.coatings.map(coating => coating.material.drude().plasma_ev).max() else 0
}

fn choose_step(asked: TimeStep?, conditions: Conditions) -> TimeStep {
  longest = stability.longest_step(conditions)
  step = asked else Attoseconds.units(longest.units * 99 / 100)
  if not stability.accepts(step, conditions) { fail Refusal.unstable_step(step, longest) }
  step
}

fn is_resolved(size: Nanometers, layout: Layout) -> Bool {
  size.units * layout.columns >= min_cells * layout.foil.period_nm.units
}

fn check_layers(layout: Layout) {
  claim succeeds
    == (layout.foil.coatings.all(coating => layout.spans(coating.thickness_nm, 2))
      and layout.spans(layout.foil.shallowest_groove(), 2))

  for at, coating in layout.foil.coatings {
    if not is_resolved(coating.thickness_nm, layout) {
      fail Refusal.thin_coating(at + 1, coating.thickness_nm)
    }
  }

  shallowest = layout.foil.shallowest_groove()
  if not is_resolved(shallowest, layout) { fail Refusal.shallow_groove(shallowest) }
}

// A ridge or a groove is an upright layer.
fn check_features(layout: Layout) {
  claim succeeds == (layout.outline.narrowest_feature().units * layout.columns >= 2 * 1_000_000)

  width = layout.outline.narrowest_feature()
  if width * layout.columns < min_cells {
    fail Refusal.narrow_feature(F64(width.units) / 1e6 * nanometers(layout.foil.period_nm))
  }
}

// A ridge can be wide at its foot and still be mostly a thin fin. That's tallest in the deepest
// groove.
fn check_spikes(layout: Layout) {
  if layout.relief(layout.foil.depths_nm.deepest()).narrow_spike() is some(width) {
    fail Refusal.narrow_feature(width)
  }
}

// A coating is thinner across a slope than it is high.
fn check_slopes(layout: Layout) {
  claim succeeds == spans_slopes(layout, layout.foil.depths_nm.deepest())

  Layout { foil, outline, columns } = layout
  (segments, deepest) = (outline.segments(1), foil.depths_nm.deepest())
  for at, coating in foil.coatings {
    height = coating.thickness_nm
    if segments.all(segment => is_thick_enough(height, segment, deepest, foil.period_nm, columns)) {
      continue
    }

    slope = outline.steepest_slope() * nanometers(deepest) / nanometers(foil.period_nm)
    fail Refusal.thin_on_slope(at + 1, nanometers(height) / slope.hypot(1.0))
  }
}

fn is_thick_enough(
  height: Length,
  segment: Segment,
  depth: Length,
  period: Length,
  columns: Columns,
) -> Bool {
  claim result == spans_slope(height, segment, depth, period, columns)

  width = i128(segment.end) - segment.start
  (run, rise) = (width * period.units, i128(segment.rise.abs()) * depth.units)
  cells = width * height.units * columns

  // A very thick coating is let through first, since its square might not fit.
  proof a_slope_is_shorter_than_its_sides(run, rise, cells)
  width == 0
    or cells >= min_cells * (run + rise)
    or cells * cells >= min_cells * min_cells * (run * run + rise * rise)
}

proof fn a_slope_is_shorter_than_its_sides(run: Int, rise: Int, length: Int) {
  require run >= 0, rise >= 0

  claim if length >= 2 * (run + rise) { length * length >= 2 * 2 * (run * run + rise * rise) }
}

// Refuses the foil if every depth would be skipped. It names the widest pinch, since that's the
// first that a finer grid resolves.
fn check_walls(layout: Layout) {
  if widest_if_all_pinched(layout) is some(widest) { fail Refusal.thin_at_wall(widest) }
}

// Energy balances even on a grid that's too coarse for the wave, so only this can catch one. In a
// metal, the field is confined to a thin skin, which the cells have to resolve.
fn check_wavelengths(layout: Layout) {
  media = layout.foil.media()
  largest_cell_for = layout.foil.wavelengths_nm.map(wavelength => {
    index = media.map(medium => medium.index_magnitude(wavelength)).max() else panic("no media")
    (wavelength, nanometers(wavelength) / index / min_cells_per_wavelength)
  })

  (wavelength, largest_cell) = largest_cell_for.min_by(pair => pair.1) else panic("no wavelengths")
  if layout.cell() > largest_cell { fail Refusal.coarse_grid(wavelength, largest_cell) }
}

fn check_beam(foil: Foil) {
  shortest = foil.wavelengths_nm.min() else panic("no wavelengths")
  highest = orders.highest(foil.period_nm, shortest, foil.cover_index)
  if not (-highest <= foil.beam_order <= highest) { fail Refusal.no_such_beam(foil.beam_order) }
}
