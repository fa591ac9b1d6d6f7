// Averages the foil over each of the grid's samples, by cutting every column into upright strips.
// Heights are in cells, from the lower edge of row 0.
import ./fields { Filling, Grid }
import ./material { Drude }
import ./mixture { Part }

// A column has an even number of strips, so that its center is between two of them.
const per_half_cell = 8
pub const per_cell = 2 * per_half_cell

// A surface counts as level where it rises by less than this many cells in a column.
const level_rise = 0.05

pub data Strips {
  grid: Grid,
  // The embossed base's height at each strip.
  surface: List<F64>,
  // How far each medium but the cover reaches above that.
  medium_tops: List<F64>,
  media: List<Drude>,
  // How far light goes in one step, in nanometers.
  travel: F64,
}

// The part of the foil that a sample averages, from the lower left corner of its cell.
//
// A field along the grooves averages its whole cell. One across them averages a thin line at right
// angles to itself, between the centers on either side.
//
// But a level line never crosses a level face, so that face would move a whole cell at a time as
// the depth changes, and the jumps would pass for wear. There a left edge takes a cell's worth in
// series.
pub table Sample | first_strip: Int  | strips: Int | bottom: F64 | top: F64 {
  center         | 0                 | per_cell    | 0.0         | 1.0
  left_edge      | -per_half_cell    | per_cell    | 0.499       | 0.501
  lower_edge     | per_half_cell - 1 | 2           | -0.5        | 0.5
  level_face     | -per_half_cell    | per_cell    | 0.0         | 1.0
}

pub fn Strips.filling(self, sample: Sample) -> Filling {
  var filling = Filling { permittivity: [] }
  for at in 0..@grid.columns * @grid.rows {
    if sample == :left_edge and @is_level(at % @grid.columns) {
      mixture.add_series(edit filling, @parts(:level_face, at))
    } else {
      mixture.add_parallel(edit filling, @parts(sample, at), @travel)
    }
  }

  filling
}

fn Strips.is_level(self, column: Size) -> Bool {
  first = column * per_cell + Sample.level_face.first_strip
  var lowest = @height(first), highest = @height(first)
  for strip in first..first + Sample.level_face.strips {
    (lowest, highest) = (min(lowest, @height(strip)), max(highest, @height(strip)))
  }

  highest - lowest < level_rise
}

fn Strips.height(self, strip: Int) -> F64 { @surface[strip.floor_mod(@surface.size)] }

// Lists the media that a sample overlaps.
fn Strips.parts(self, sample: Sample, at: Size) -> List<Part> {
  var parts = List<Part>(), filled = 0.0
  for number, material in @media {
    below = if @medium_tops.get(number) is some(top) { @share_below(top, sample, at) } else { 1.0 }
    if below > filled { parts.push(Part { material, share: below - filled }) }
    filled = below
  }

  parts
}

// Returns how much of a sample lies below the top of a medium.
fn Strips.share_below(self, medium_top: F64, sample: Sample, at: Size) -> F64 {
  (row, column) = (at / @grid.columns, at % @grid.columns)
  first = column * per_cell + sample.first_strip
  var total = 0.0
  for strip in first..first + sample.strips {
    height = @height(strip) + medium_top - F64(row)
    total += ((height - sample.bottom) / (sample.top - sample.bottom)).clamp(0.0, 1.0)
  }

  total / F64(sample.strips)
}
