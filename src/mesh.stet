// Lays one embossed foil out on the grid. From the bottom up, the rows hold an absorber, two rows
// that measure the transmitted light, the foil, two that measure the reflected light, the source
// and another absorber.
import ./absorber { Absorber }
import ./fields { Fields, Grid, Filling }
import ./material { Drude }
import ./mixture { Part }
import ./network { Network }
import ./plan { Plan }
import ./section { Section }
import ./stability
import ./triangles { Fit }
import ./units { Nanometers, nanometers }

// Which way the electric field points, relative to the grooves. These are also called TE and TM.
pub type Polarization = along | across

// The profile is sampled on this many upright strips in each column.
const strips_per_cell = 16

// A surface counts as level where it rises by less than this many cells in a column.
const level_rise = 0.05

// Heights are in cells.
pub type Mesh {
  plan: read Plan,
  pub readonly grid: Grid,
  // The lower row of each measuring pair.
  pub readonly base_row: Size,
  pub readonly cover_row: Size,
  pub readonly source_row: Size,
  // The embossed base's height at each strip.
  surface: List<F64>,
  // How far each medium but the cover reaches above that.
  medium_tops: List<F64>,
  section: Section,
}

pub fn Mesh.new(plan: Plan, depth: Nanometers, absorber: Absorber) -> Mesh {
  proved require plan.resolves(depth)

  var medium_tops: List<F64> = [0.0], thickness: Nanometers = 0
  for layer in plan.foil().layers() {
    thickness += layer.thickness
    medium_tops.push(nanometers(thickness) / plan.layout.cell())
  }

  // Triangles disturb the rows next to the foil, so no light is measured in those.
  (gap_below, gap_above) = if plan.foil().has_metal() { (1, 2) } else { (0, 0) }
  floor = absorber.rows + 2 + gap_below
  outline = plan.layout.outline
  strips = plan.layout.columns * strips_per_cell
  surface = List.filled_by(strips, strip => {
    height = outline.height_at((F64(strip) + 0.5) / F64(strips))
    F64(floor) + height * nanometers(depth) / plan.layout.cell()
  })

  section = Section {
    outline,
    columns: plan.layout.columns,
    depth: nanometers(depth) / plan.layout.cell(),
    valleys: medium_tops.map(top => F64(floor) - 0.5 + top),
  }

  foil_rows =
    ((depth + thickness).units * plan.layout.columns).ceil_div(plan.foil().period_nm.units)
  cover_row = floor + foil_rows + gap_above
  grid = Grid {
    columns: plan.layout.columns,
    rows: cover_row + 3 + absorber.rows,
    courant: stability.light_travel(plan.time_step) / plan.layout.cell(),
    absorber,
  }

  Mesh {
    plan,
    grid,
    base_row: absorber.rows,
    cover_row,
    source_row: cover_row + 2,
    surface,
    medium_tops,
    section,
  }
}

// The part of the foil that a sample averages, from the lower left corner of its cell.
//
// A field along the grooves averages its whole cell. One across them averages a thin line at right
// angles to itself, between the centers on either side.
//
// But a level line never crosses a level face, so that face would move a whole cell at a time as
// the depth changes, and the jumps would pass for wear. There a left edge takes a cell's worth in
// series.
table Sample | first_strip: Int | strips: Int | bottom: F64 | top: F64 {
  center     | 0                | 16          | 0.0         | 1.0
  left_edge  | -8               | 16          | 0.499       | 0.501
  lower_edge | 7                | 2           | -0.5        | 0.5
  level_face | -8               | 16          | 0.0         | 1.0
}

pub fn Mesh.fields(self, polarization: Polarization) -> Fields {
  // With a metal, no average is good enough for a field across the grooves, and a beam can be off
  // by many points. Without one, averages do better than triangles on a coarse grid.
  if polarization == :across and @plan.foil().has_metal() { return @fitted().fields() }

  magnetic = fields.vacuum(@grid.columns * @grid.rows)
  match polarization {
    :along => Fields(@grid, @filling(:center), magnetic, magnetic)
    :across => Fields(@grid, magnetic, @filling(:left_edge), @filling(:lower_edge))
  }
}

fn Mesh.fitted(self) -> Network {
  Network(@grid, Fit(@section), @plan.foil().media(), stability.light_travel(@plan.time_step))
}

fn Mesh.filling(self, sample: Sample) -> Filling {
  media = @plan.foil().media()
  travel = stability.light_travel(@plan.time_step)
  var filling = Filling { permittivity: [] }
  for at in 0..@grid.columns * @grid.rows {
    if sample == :left_edge and @is_level(at % @grid.columns) {
      mixture.add_series(edit filling, @parts(media, :level_face, at))
    } else {
      mixture.add_parallel(edit filling, @parts(media, sample, at), travel)
    }
  }

  filling
}

fn Mesh.is_level(self, column: Size) -> Bool {
  first = column * strips_per_cell + Sample.level_face.first_strip
  var lowest = @height(first), highest = @height(first)
  for strip in first..first + Sample.level_face.strips {
    (lowest, highest) = (min(lowest, @height(strip)), max(highest, @height(strip)))
  }

  highest - lowest < level_rise
}

fn Mesh.height(self, strip: Int) -> F64 { @surface[strip.floor_mod(@surface.size)] }

// Lists the media that a sample overlaps.
fn Mesh.parts(self, media: [Drude], sample: Sample, at: Size) -> List<Part> {
  var parts = List<Part>(), filled = 0.0
  for number, material in media {
    below = if @medium_tops.get(number) is some(top) { @share_below(top, sample, at) } else { 1.0 }
    if below > filled { parts.push(Part { material, share: below - filled }) }
    filled = below
  }

  parts
}

// Returns how much of a sample lies below the top of a medium.
fn Mesh.share_below(self, medium_top: F64, sample: Sample, at: Size) -> F64 {
  (row, column) = (at / @grid.columns, at % @grid.columns)
  first = column * strips_per_cell + sample.first_strip
  var total = 0.0
  for strip in first..first + sample.strips {
    height = @height(strip) + medium_top - F64(row)
    total += ((height - sample.bottom) / (sample.top - sample.bottom)).clamp(0.0, 1.0)
  }

  total / F64(sample.strips)
}
