// The finite-difference time-domain method on Yee's staggered grid, which wraps around sideways.
//
// One field points along the grooves, and is sampled at the center of each cell. The other circles
// it, and is sampled on each cell's left and lower edges. Either may be the electric field. With
// suitable signs both cases obey the same equations, and differ only in which samples have the
// foil's permittivity. Lengths are in cells and times are in steps.
//
// Each edge's sample joins the two centers on either side of it. A link is one more such sample,
// which may join any two centers.
import ./absorber { Absorber, Stretch }

// The electrons that one metal puts at one sample. `density` is their squared plasma frequency.
pub data Electrons { at: Size, density: F64, damping: F64 }

// What the samples of one field component sit in, row by row from the bottom.
pub data Filling { permittivity: List<F64>, electrons: List<Electrons> = [] }

pub fn vacuum(samples: Size) -> Filling { Filling { permittivity: List.filled(samples, 1.0) } }

// Each link has one sample in the filling, and joins the two centers at these places.
pub data Links { ends: List<(Size, Size)> = [], filling: Filling = Filling { permittivity: [] } }

// `courant` is how many cells light crosses in one step.
pub data Grid { columns: Size, rows: Size, courant: F64, absorber: Absorber }
  where columns > 0, rows > 0

type Current {
  at: Size,
  value: F64 = 0.0,
  keep: F64,   // how much of it survives a step's damping
  drive: F64,  // how much of the field it takes up in a step
  pull: F64,   // how hard it pulls the field back
}

type Component {
  values: List<F64>,
  gains: List<F64>,  // the Courant number over the permittivity
  electrons: List<Electrons>,
  currents: List<Current>,
}

fn Component.new(filling: Filling, courant: F64) -> Component {
  Component {
    values: List.filled(filling.permittivity.size, 0.0),
    gains: filling.permittivity.map(permittivity => courant / permittivity),
    electrons: filling.electrons,
    currents: filling.electrons.map(electrons => Current {
      at: electrons.at,
      keep: (2.0 - electrons.damping) / (2.0 + electrons.damping),
      drive: 2.0 * electrons.density / (2.0 + electrons.damping),
      pull: 1.0 / filling.permittivity[electrons.at],
    }),
  }
}

// Two metals may share a sample, so every current has to see the field before any changes it.
fn Component.step_currents(edit self) {
  @drive_currents()
  @pull_back()
}

fn Component.drive_currents(edit self) {
  for edit current in @currents {
    current.value = current.keep * current.value + current.drive * @values[current.at]
  }
}

fn Component.pull_back(edit self) {
  for current in @currents { @values[current.at] -= current.pull * current.value }
}

// A row of vertical differences inside the absorber, and what it remembers of earlier ones.
type AbsorbingRow { stretch: Stretch, memory: List<F64> }

fn absorbing_rows(grid: Grid, offset: F64) -> List<AbsorbingRow?> {
  List.filled_by(grid.rows, row => {
    stretch = try grid.absorber.stretch_at(F64(row) + offset, grid.rows)
    AbsorbingRow { stretch, memory: List.filled(grid.columns, 0.0) }
  })
}

pub type Fields {
  pub readonly grid: Grid,
  centers: Component,
  left_edges: Component,
  lower_edges: Component,  // The first row stays at zero, as a wall behind the absorber.
  links: Component,
  link_ends: List<(Size, Size)>,
  upper_wall: List<F64>,
  center_absorber: List<AbsorbingRow?>,
  edge_absorber: List<AbsorbingRow?>,
}

pub fn Fields.new(
  grid: Grid,
  centers: Filling,
  left_edges: Filling,
  lower_edges: Filling,
  links: Links = Links {},
) -> Fields {
  require centers.permittivity.size == grid.columns * grid.rows
  require left_edges.permittivity.size == centers.permittivity.size
  require lower_edges.permittivity.size == centers.permittivity.size
  require links.filling.permittivity.size == links.ends.size

  Fields {
    grid,
    centers: Component(centers, grid.courant),
    left_edges: Component(left_edges, grid.courant),
    lower_edges: Component(lower_edges, grid.courant),
    links: Component(links.filling, grid.courant),
    link_ends: links.ends,
    upper_wall: List.filled(grid.columns, 0.0),
    center_absorber: absorbing_rows(grid, 0.5),
    edge_absorber: absorbing_rows(grid, 0.0),
  }
}

// Advances the field on the edges, and then the field at the centers, which is half a step ahead.
pub fn Fields.step(edit self) {
  @left_edges.step_currents()
  @lower_edges.step_currents()
  @links.step_currents()
  for at, (from, to) in @link_ends {
    @links.values[at] += @links.gains[at] * (@centers.values[to] - @centers.values[from])
  }

  // A row of centers is stepped as soon as its edges have been, while they're still in the cache.
  @centers.drive_currents()
  @step_edges(0)
  for row in 0..@grid.rows {
    if row + 1 < @grid.rows { @step_edges(row + 1) }
    @step_centers(row)
  }

  @centers.pull_back()
  for at, (from, to) in @link_ends {
    @centers.values[from] += @centers.gains[from] * @links.values[at]
    @centers.values[to] -= @centers.gains[to] * @links.values[at]
  }
}

fn Fields.step_edges(edit self, row: Size) {
  (start, end) = (row * @grid.columns, (row + 1) * @grid.columns)
  here = @centers.values[start..end]
  edit left = @left_edges.values[start..end]
  gains = @left_edges.gains[start..end]
  left[0] += gains[0] * (here[0] - here[here.size - 1])
  add_difference(edit left[1..], gains[1..], here[1..], here[..here.size - 1])

  if row == 0 { return }
  add_vertical_difference(
    edit @lower_edges.values[start..end],
    @lower_edges.gains[start..end],
    here,
    @centers.values[start - @grid.columns..start],
    edit @edge_absorber[row],
  )
}

fn Fields.step_centers(edit self, row: Size) {
  (start, end) = (row * @grid.columns, (row + 1) * @grid.columns)
  edit here = @centers.values[start..end]
  gains = @centers.gains[start..end]
  left = @left_edges.values[start..end]
  last = here.size - 1
  add_difference(edit here[..last], gains[..last], left[1..], left[..last])
  here[last] += gains[last] * (left[0] - left[last])

  below = @lower_edges.values[start..end]
  above = if row + 1 < @grid.rows {
    @lower_edges.values[end..end + @grid.columns]
  } else {
    @upper_wall[..]
  }

  add_vertical_difference(edit here, gains, above, below, edit @center_absorber[row])
}

simd fn add_difference(edit values: [F64], gains: [F64], ahead: [F64], behind: [F64]) {
  require gains.size == values.size, ahead.size == values.size, behind.size == values.size

  for at in 0..values.size { values[at] += gains[at] * (ahead[at] - behind[at]) }
}

simd fn add_vertical_difference(
  edit values: [F64],
  gains: [F64],
  above: [F64],
  below: [F64],
  edit absorbing: AbsorbingRow?,
) {
  require gains.size == values.size, above.size == values.size, below.size == values.size

  if edit absorbing is some(row) {
    stretch = row.stretch
    edit memory = row.memory[..values.size]
    for at in 0..values.size {
      values[at] += gains[at] * stretch.apply(above[at] - below[at], edit memory[at])
    }
  } else {
    add_difference(edit values, gains, above, below)
  }
}

// Adds to the field at each center in a row, as a sheet of current there would.
pub fn Fields.drive_row(edit self, row: Size, amount: fn(Int) -> F64) {
  for column in 0..@grid.columns {
    @centers.values[row * @grid.columns + column] += amount(column)
  }
}

// Returns the field at the centers of a row's cells.
pub fn Fields.row(self, row: Size) -> [F64] {
  @centers.values[row * @grid.columns..(row + 1) * @grid.columns]
}

// Lists the electrons in all the metal.
pub fn Fields.electrons(self) -> List<Electrons> {
  @centers.electrons + @left_edges.electrons + @lower_edges.electrons + @links.electrons
}

// Appends the current that each of `electrons()` carries, in the same order.
pub fn Fields.read_currents(self, edit values: List<F64>) {
  for current in @centers.currents { values.push(current.value) }
  for current in @left_edges.currents { values.push(current.value) }
  for current in @lower_edges.currents { values.push(current.value) }
  for current in @links.currents { values.push(current.value) }
}
