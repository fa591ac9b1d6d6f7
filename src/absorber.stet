// A perfectly matched layer at the top and the bottom of the grid, which stands for open space.
//
// Height in it is stretched by 1 + g (1 + i f / frequency), where f is the pulse's central
// frequency. The imaginary part absorbs beams, and the real part lets fields that cling to the foil
// die away. g grows exponentially, so a few rows are as good as many wavelengths. That takes care
// of beams that nearly graze the foil, and lets the absorber start right next to it.

// g grows by about e to this power in each row. Faster growth reflects more.
const growth = 0.3

// The stretched thickness, in wavelengths.
const reach = 10.0

// `frequency` is in radians per step.
pub data Absorber { rows: Size, frequency: F64 }

// `longest_wavelength` is in cells.
pub fn Absorber.new(longest_wavelength: F64, frequency: F64) -> Absorber {
  rows = ((reach * longest_wavelength * growth).asinh() / growth).ceil()
  Absorber { rows: rows.to_int() else panic("a wavelength is finite"), frequency }
}

pub type Stretch { scale: F64, loss: F64, kept: F64 }

// Returns none between the two absorbers. `height` is in cells from the bottom of the grid.
pub fn Absorber.stretch_at(self, height: F64, grid_rows: Size) -> Stretch? {
  depth = F64(@rows) - min(height, F64(grid_rows) - height)
  if depth <= 0.0 { return none }
  real_part = (growth * depth).cosh()
  loss = @frequency * (real_part - 1.0) / real_part
  Stretch { scale: 1.0 / real_part, loss, kept: 1.0 / (1.0 + loss / 2.0) }
}

// Divides a difference by the stretch. In time that's a filter, whose running integral is `memory`.
pub inline fn Stretch.apply(self, difference: F64, edit memory: F64) -> F64 {
  stretched = (@scale * difference - memory) * @kept
  memory += @loss * stretched
  stretched
}
