// A foil and the grid that it would be simulated on, whether or not that grid can resolve it.
import ./foil { Foil }
import ./profile { Outline }
import ./stability { Columns }
import ./thin_spots { Relief }
import ./units { Nanometers, nanometers }

// The grid resolves a coating, a ridge, a groove or a gap if it spans this many cells.
pub const min_cells = 2

pub type Layout {
  pub readonly foil: Foil,
  pub readonly outline: Outline,
  pub readonly columns: Columns,
}

// Cells shrink from `grid_nm` until a whole number of them spans the period.
pub fn Layout.new(take foil: Foil) -> Layout {
  claim result.foil == old foil
    and result.outline == result.foil.profile.outline()
    and result.foil.period_nm.units <= result.columns * result.foil.grid_nm.units

  columns: Columns = foil.period_nm.units.ceil_div(foil.grid_nm.units)
  outline = foil.profile.outline()
  Layout { foil, outline, columns }
}

// Returns the side of a cell in nanometers.
pub fn Layout.cell(self) -> F64 { nanometers(@foil.period_nm) / F64(@columns) }

// Whether a size is at least this many cells.
pub spec fn Layout.spans(self, size: Nanometers, cells: Int) -> Bool {
  size.units * @columns >= cells * @foil.period_nm.units
}

// Returns the smallest size that the grid resolves, in nanometers.
pub fn Layout.least_size(self) -> F64 { F64(min_cells) * @cell() }

// Returns the shape of a groove of this depth, to look for thin spots in.
pub fn Layout.relief(self, groove: Nanometers) -> Relief {
  Relief(@outline, nanometers(@foil.period_nm), nanometers(groove), @least_size())
}
