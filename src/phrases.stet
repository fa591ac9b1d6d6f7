// The words that a refusal and the report have in common.
import ./units { Nanometers, short }

pub fn neck_or_gap(size: Nanometers) -> Text { "a wall leaves a neck or a gap of {short(size)} nm" }

pub fn needs_grid(cell: Nanometers) -> Text {
  if cell < units.shortest {
    "that takes cells finer than the least grid_nm, which is {short(units.shortest)}"
  } else {
    "that takes a grid_nm of at most {short(cell)}"
  }
}
