import ./foil { Coating, Foil }
import ./material { Material }
import ./plan { Plan }
import ./samples { only, range, walled }

// It goes by way of a plan, so it fails if the foil is refused.
fn pinch_of(foil: Foil, depth: Length) -> Pinch? { pinch_in_either_stamp(Plan(foil).layout, depth) }

test "one pinched depth doesn't refuse the range" {
  foil = walled(50, range(50, 200, 25))
  expect foil.depths_nm.list().filter_map(depth => pinch_of(foil, depth))
    == [Pinch { depth: 50, stamp: :new, size: 0 }]
}

test "no neck is found between two coats of one metal" {
  coatings = [90, 30].map(thickness => Coating {
    material: :aluminum,
    thickness_nm: Nanometers.units(thickness * 1000),
  })

  foil = Foil { ..walled(120, range(90, 150, 30)), coatings }
  expect foil.depths_nm.list().filter_map(depth => pinch_of(foil, depth))
    == [Pinch { depth: 120, stamp: :new, size: 0 }]
}

test "the same metal is two layers if it's written two ways" {
  coatings: List<Coating> = [
    Coating { material: :aluminum, thickness_nm: 90 },
    Coating { material: :metal(Material.aluminum.drude()), thickness_nm: 30 },
  ]
  expect pinch_of(Foil { ..walled(120, range(90, 150, 30)), coatings }, 90) is not none
}

test "coats may add up to more than the longest length" {
  coatings = List.filled(2, Coating { material: :aluminum, thickness_nm: 100_000 })
  expect pinch_of(Foil { ..walled(30, only(100_000)), coatings }, 100_000) is none
}

test "a pinch names the stamp with the smaller size, and the new one in a tie" {
  // 40 nm wears down to 36.
  cases: List<(Length, Stamp, Nanometers)> = [
    (28.001, :worn, 7.999),
    (37.999, :worn, 1.999),
    (38, :new, 2),
    (38.001, :new, 1.999),
    (47.999, :new, 7.999),
  ]

  for (thickness, stamp, size) in cases {
    expect pinch_of(walled(thickness, range(40, 80, 40)), 40) == Pinch { depth: 40, stamp, size }
  }
}

test "rounding never breaks a tie between the stamps" {
  size = Nanometers.units(2000 + each(0..50))
  depth: Length = size * 20
  expect pinch_of(walled(size * 19, range(depth, 100, 40)), depth)
    == Pinch { depth, stamp: :new, size }
}
