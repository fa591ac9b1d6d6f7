// The foil's cross-section as the grid sees it. Lengths are in cells, and the center of the cell in
// column 0 and row 0 is the origin. A period starts there, since a profile often has a corner at 0.
import ./point { Point }
import ./profile { Outline }

// `valleys` has the lowest height of each boundary between two media, from the bottom up.
pub data Section { outline: Outline, columns: Size, depth: F64, valleys: List<F64> }

// Media are numbered from the base, which is 0.
pub fn Section.medium_at(self, point: Point) -> Size {
  x = (point.x / F64(@columns) + 1.0).floor_mod(1.0)
  valley = point.y - @depth * @outline.height_at(x)
  @valleys.count(each_valley => each_valley < valley)
}

// Lists the corners of each boundary. The last is the first one again, a period later.
pub fn Section.boundaries(self) -> List<List<Point>> {
  @valleys.map(valley => {
    var corners = @outline.points()
      .map(((x, height)) => Point { x: x * F64(@columns), y: valley + height * @depth })
    corners.dedup()
    corners
  })
}
