// A place or a step in the foil's cross-section. Each module that uses it says in what unit.
pub data Point { x: F64, y: F64 }

pub Point is vector

pub fn Point.dot(self, other: Point) -> F64 { @x * other.x + @y * other.y }

pub fn Point.cross(self, other: Point) -> F64 { @x * other.y - @y * other.x }

pub fn Point.length(self) -> F64 { @x.hypot(@y) }
