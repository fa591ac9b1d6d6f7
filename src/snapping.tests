import ./profile { Profile }

fn section_of(profile: Profile, columns: Size, depth: F64) -> Section {
  Section { outline: profile.outline(), columns, depth, valleys: [3.5, 8.3] }
}

fn each_section() -> Section {
  section_of(each(Profile.sine, :triangle, :square, :sawtooth), each(40, 41, 42), each(7.2, 26.0))
}

fn moved_centers(section: Section) -> List<Point> {
  shifts(section).map((cell, shift) => cell.center() + shift)
}

test "a center that moves ends up on a boundary, and inside its own cell" {
  section = each_section()
  for cell, shift in shifts(section) {
    expect max(shift.x.abs(), shift.y.abs()) <= 0.5 + 1e-5

    // Two flanks may pull equally on a center that's between them.
    if shift.length() < 1e-9 { continue }
    point = cell.center() + shift
    around = List.filled_by(16, at => {
      section.medium_at(point + Point { x: (F64(at) * 0.4).cos(), y: (F64(at) * 0.4).sin() } * 1e-4)
    })

    expect around.min() != around.max()
  }
}

test "no boundary passes between two neighbors that both stay" {
  section = each_section()
  moved = shifts(section)
  for row in 0..40 {
    for column in 0..section.columns {
      cell = Cell { column, row }
      for other in [Cell { column: column + 1, row }, Cell { column, row: row + 1 }] {
        if moved.has(cell) or moved.has(other.wrapped(section.columns)) { continue }
        expect section.medium_at(cell.center()) == section.medium_at(other.center())
      }
    }
  }
}

test "each corner of a square gets a center" {
  centers = moved_centers(section_of(:square, 41, 7.2))
  corner = Point { x: each(10.25, 30.75), y: each(3.5, 8.3, 10.7, 15.5) }
  expect centers.any(center => (center - corner).length() < 1e-9)
}

test "a symmetric groove's centers stay symmetric, even with a wall or a crest between two columns" {
  section = section_of(each(Profile.sine, :triangle, :square), each(40, 41, 42), each(7.2, 26.0))
  centers = moved_centers(section)
  for center in centers {
    mirrored = Point { ..center, x: -center.x }
    period = Point { x: F64(section.columns), y: 0.0 }
    expect centers.any(
      other => min((other - mirrored).length(), (other - mirrored - period).length()) < 1e-4
    )
  }
}
