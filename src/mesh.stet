// Lays one embossed foil out on the grid. From the bottom up, the rows hold an absorber, two rows
// that measure the transmitted light, the foil, two that measure the reflected light, the source
// and another absorber.
import ./absorber { Absorber }
import ./fields { Fields, Grid }
import ./network { Network }
import ./plan { Plan }
import ./section { Section }
import ./stability
import ./strips { Strips }
import ./triangles { Fit }
import ./units { Nanometers, nanometers }

// Which way the electric field points, relative to the grooves. These are also called TE and TM.
pub type Polarization = along | across

pub type Mesh {
  plan: read Plan,
  pub readonly grid: Grid,
  // The lower row of each measuring pair.
  pub readonly base_row: Size,
  pub readonly cover_row: Size,
  pub readonly source_row: Size,
  // The plan's foil is embossed this deep, and its valleys lie on the lower edge of row `floor`.
  depth: Nanometers,
  floor: Size,
}

pub fn Mesh.new(plan: Plan, depth: Nanometers, absorber: Absorber) -> Mesh {
  proved require plan.resolves(depth)

  // Triangles disturb the rows next to the foil, so no light is measured in those.
  (gap_below, gap_above) = if plan.foil().has_metal() { (1, 2) } else { (0, 0) }
  floor = absorber.rows + 2 + gap_below
  height = depth.units + plan.foil().layers().sum(layer => layer.thickness.units)
  foil_rows = (height * plan.layout.columns).ceil_div(plan.foil().period_nm.units)
  cover_row = floor + foil_rows + gap_above
  grid = Grid {
    columns: plan.layout.columns,
    rows: cover_row + 3 + absorber.rows,
    courant: stability.light_travel(plan.time_step) / plan.layout.cell(),
    absorber,
  }

  Mesh { plan, grid, base_row: absorber.rows, cover_row, source_row: cover_row + 2, depth, floor }
}

pub fn Mesh.fields(self, polarization: Polarization) -> Fields {
  // With a metal, no average is good enough for a field across the grooves, and a beam can be off
  // by many points. Without one, averages do better than triangles on a coarse grid.
  if polarization == :across and @plan.foil().has_metal() { return @fitted().fields() }

  averaged = @averaged()
  magnetic = fields.vacuum(@grid.columns * @grid.rows)
  match polarization {
    :along => Fields(@grid, averaged.filling(:center), magnetic, magnetic)
    :across => Fields(@grid, magnetic, averaged.filling(:left_edge), averaged.filling(:lower_edge))
  }
}

// Strips measure from a cell's lower left corner, and a period starts at the left edge of column 0.
fn Mesh.averaged(self) -> Strips {
  layout = @plan.layout
  count = layout.columns * strips.per_cell
  surface = List.filled_by(count, strip => {
    height = layout.outline.height_at((F64(strip) + 0.5) / F64(count))
    F64(@floor) + height * nanometers(@depth) / layout.cell()
  })

  Strips {
    grid: @grid,
    surface,
    medium_tops: @medium_tops(),
    media: layout.foil.media(),
    travel: stability.light_travel(@plan.time_step),
  }
}

// Triangles join the cells' centers, so a section measures from a center. Its heights are half a
// cell less than the strips' for the same place. Its period starts half a cell further right, which
// does move the foil on the grid. But a run uses only one of the two, and sliding a real foil
// sideways changes no beam's brightness.
fn Mesh.fitted(self) -> Network {
  layout = @plan.layout
  section = Section {
    outline: layout.outline,
    columns: layout.columns,
    depth: nanometers(@depth) / layout.cell(),
    valleys: @medium_tops().map(top => F64(@floor) - 0.5 + top),
  }

  Network(@grid, Fit(section), layout.foil.media(), stability.light_travel(@plan.time_step))
}

// Lists how many cells each medium but the cover reaches above the embossed base.
fn Mesh.medium_tops(self) -> List<F64> {
  var tops: List<F64> = [0.0], thickness: Nanometers = 0
  for layer in @plan.foil().layers() {
    thickness += layer.thickness
    tops.push(nanometers(thickness) / @plan.layout.cell())
  }

  tops
}
