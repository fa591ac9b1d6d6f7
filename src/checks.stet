// Refuses a foil that its grid can't resolve, or that has no beam to judge.
import ./foil { Foil }
import ./layout { Layout, min_cells }
import ./orders
import ./pinch { widest_if_all_pinched }
import ./profile { Segment }
import ./refusal { Refusal }
import ./stability { Columns }
import ./units { Length, Nanometers, nanometers }

const min_cells_per_wavelength = 10.0

// A foil with several faults is told only of the first, so this order shows in the messages.
pub fn refuse_unfit(layout: Layout) {
  check_layers(layout)
  check_features(layout)
  check_spikes(layout)
  check_slopes(layout)
  check_wavelengths(layout)
  check_beam(layout.foil)
  check_walls(layout)
}

fn is_resolved(layout: Layout, size: Nanometers) -> Bool {
  size.units * layout.columns >= min_cells * layout.foil.period_nm.units
}

fn check_layers(layout: Layout) {
  claim succeeds
    == (layout.foil.coatings.all(coating => layout.spans(coating.thickness_nm, 2))
      and layout.spans(layout.foil.shallowest_groove(), 2))

  for at, coating in layout.foil.coatings {
    if not is_resolved(layout, coating.thickness_nm) {
      fail Refusal.thin_coating(at + 1, coating.thickness_nm)
    }
  }

  shallowest = layout.foil.shallowest_groove()
  if not is_resolved(layout, shallowest) { fail Refusal.unresolved_depth(shallowest) }
}

// A ridge or a groove is an upright layer.
fn check_features(layout: Layout) {
  claim succeeds == (layout.outline.narrowest_feature().units * layout.columns >= 2 * 1_000_000)

  width = layout.outline.narrowest_feature()
  if width * layout.columns < min_cells {
    fail Refusal.narrow_feature(F64(width.units) / 1e6 * nanometers(layout.foil.period_nm))
  }
}

// A ridge can be wide at its foot and still be mostly a thin fin. That's tallest in the deepest
// groove.
fn check_spikes(layout: Layout) {
  if layout.relief(layout.foil.depths_nm.deepest()).narrow_spike() is some(width) {
    fail Refusal.narrow_feature(width)
  }
}

// Whether a coating is two cells thick at right angles to a slope. Its thickness there is its
// height times the slope's cosine. A wall has no coating.
pub spec fn spans_slope(
  height: Length,
  segment: Segment,
  depth: Nanometers,
  period: Length,
  columns: Int,
) -> Bool {
  width = segment.end - segment.start
  (run, rise, cells) =
    (width * period.units, segment.rise * depth.units, height.units * columns * width)
  width == 0 or cells * cells >= 2 * 2 * (run * run + rise * rise)
}

pub spec fn spans_slopes(layout: Layout, depth: Nanometers) -> Bool {
  every coating in layout.foil.coatings {
    every segment in layout.outline.segments(1) {
      spans_slope(coating.thickness_nm, segment, depth, layout.foil.period_nm, layout.columns)
    }
  }
}

// A coating is thinner across a slope than it is high.
fn check_slopes(layout: Layout) {
  claim succeeds == spans_slopes(layout, layout.foil.depths_nm.deepest())

  Layout { foil, outline, columns } = layout
  (segments, deepest) = (outline.segments(1), foil.depths_nm.deepest())
  for at, coating in foil.coatings {
    height = coating.thickness_nm
    if segments.all(segment => is_thick_enough(height, segment, deepest, foil.period_nm, columns)) {
      continue
    }

    slope = outline.steepest_slope() * nanometers(deepest) / nanometers(foil.period_nm)
    fail Refusal.thin_on_slope(at + 1, nanometers(height) / slope.hypot(1.0))
  }
}

fn is_thick_enough(
  height: Length,
  segment: Segment,
  depth: Length,
  period: Length,
  columns: Columns,
) -> Bool {
  claim result == spans_slope(height, segment, depth, period, columns)

  width = i128(segment.end) - segment.start
  (run, rise) = (width * period.units, i128(segment.rise.abs()) * depth.units)
  cells = width * height.units * columns

  // A very thick coating is let through first, since its square might not fit.
  proof a_slope_is_shorter_than_its_sides(run, rise, cells)
  width == 0
    or cells >= min_cells * (run + rise)
    or cells * cells >= min_cells * min_cells * (run * run + rise * rise)
}

proof fn a_slope_is_shorter_than_its_sides(run: Int, rise: Int, length: Int) {
  require run >= 0, rise >= 0

  claim if length >= 2 * (run + rise) { length * length >= 2 * 2 * (run * run + rise * rise) }
}

// Energy balances even on a grid that's too coarse for the wave, so only this can catch one. In a
// metal, the field is confined to a thin skin, which the cells have to resolve.
fn check_wavelengths(layout: Layout) {
  media = layout.foil.media()
  largest_cell_for = layout.foil.wavelengths_nm.map(wavelength => {
    index = media.map(medium => medium.index_magnitude(wavelength)).max() else panic("no media")
    (wavelength, nanometers(wavelength) / index / min_cells_per_wavelength)
  })

  (wavelength, largest_cell) = largest_cell_for.min_by(pair => pair.1) else panic("no wavelengths")
  if layout.cell() > largest_cell { fail Refusal.coarse_grid(wavelength, largest_cell) }
}

fn check_beam(foil: Foil) {
  shortest = foil.wavelengths_nm.min() else panic("no wavelengths")
  highest = orders.highest(foil.period_nm, shortest, foil.cover_index)
  if not (-highest <= foil.beam_order <= highest) { fail Refusal.no_such_beam(foil.beam_order) }
}

// Refuses the foil if every depth would be skipped. It names the widest pinch, since that's the
// first that a finer grid resolves.
fn check_walls(layout: Layout) {
  if widest_if_all_pinched(layout) is some(widest) { fail Refusal.thin_at_wall(widest) }
}
